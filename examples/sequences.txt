sequence Chicken plucker
  Heads Square Thru 4
  Right and Left Thru
  Pass Thru
  Trade By
  Right and Left Thru
  Pass Thru
  Trade By
  Allemande Left
  Right and Left Grand
  Promenade Home

sequence Left, left
  Heads Square Thru 4
  Allemande Left
  Promenade Home

sequence Nobody to face
  Heads Star Thru
  Pass Thru          # should be "Centers Pass Thru"
  Allemande Left

sequence Wrong corner
  Heads Lead Right
  Allemande Left
  Promenade Home
