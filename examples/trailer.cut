rate 24
shot chase 1001-1120 at 01:00:00:00
shot fall 1001-1048
shot wave 1001-1024

sequence flashback
  clip chase 01:00:01:00 01:00:03:00 speed 200%
  clip fall reverse speed 4/3

final
  clip wave hold 00:00:00:12 for 6
  clip flashback speed 1.5
