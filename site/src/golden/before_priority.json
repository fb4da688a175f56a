{"name":"Old","started":"2026-11-16T13:15:00.000Z","utc_offset_minutes":-300,"taps":[{"at":0,"line":"reception","act":{"open":0}},{"at":0,"line":"reception","act":{"open":1}},{"at":0,"line":"cashier","act":{"open":0}},{"at":0,"line":"filing","act":{"open":0}},{"at":0,"line":"reception","act":"join"},{"at":0,"line":"reception","act":{"reach":0}},{"at":60,"line":"reception","act":"join"},{"at":120,"line":"reception","act":{"leave":[0,"filing"]}},{"at":120,"line":"reception","act":{"reach":0}},{"at":120,"line":"filing","act":{"reach":0}},{"at":240,"line":"reception","act":{"leave":[0,"cashier"]}},{"at":240,"line":"cashier","act":{"reach":0}},{"at":300,"line":"cashier","act":"join"},{"at":360,"line":"filing","act":{"leave":[0,"cashier"]}},{"at":480,"line":"cashier","act":{"give_up":null}},{"at":540,"line":"cashier","act":{"leave":[0,"filing"]}},{"at":540,"line":"cashier","act":{"reach":0}},{"at":540,"line":"filing","act":{"reach":0}},{"at":840,"line":"cashier","act":{"leave":[0,"filing"]}},{"at":960,"line":"filing","act":{"leave":[0,null]}},{"at":960,"line":"filing","act":{"reach":0}},{"at":1200,"line":"filing","act":"join"},{"at":1380,"line":"filing","act":{"leave":[0,null]}},{"at":1380,"line":"filing","act":{"reach":0}},{"at":1560,"line":"filing","act":"join"}],"ended":1800}