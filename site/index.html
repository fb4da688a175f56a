<!doctype html>
<html lang="en">
<head>
  <meta charset="utf-8">
  <meta name="viewport" content="width=device-width, initial-scale=1">
  <title>Counter Queue Study</title>
  <meta name="description" content="Tally the lines at a registry office, see where the waiting goes, and replay the day with a clerk moved.">
  %SCRIPTS%
  %STYLES%
</head>
<body></body>
</html>
