rate 24
shot chase 1001-1120 at 01:00:00:00
shot fall 1001-1048
shot wave 1001-1024

sequence flashback
  clip chase 01:00:01:00 01:00:03:12 speed 200%
  clip fall reverse speed 4/3

final at 01:00:00:00
  clip wave 00:00:00:06 00:00:01:00
  clip flashback speed 1.5
