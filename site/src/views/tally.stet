// The observer's screen.
import ../rules/office { Office }
import ../rules/tap { Line }
import ../shelf
import ./pad { Pad }

pub view Tally(office: Office) {
  if shelf.is_running {
    <div class="pads">
      for line in Line.all { <Pad queue={office.queue(line)} line={line}/> }
    </div>
  }
}
