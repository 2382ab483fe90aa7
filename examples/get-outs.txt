# Calls that a get-out may use, for --get-out. Take out any that your dancers don't know.
# Of the shortest get-outs, those with the earliest lines are printed, so put your favorites first.

last: Allemande Left
last: Promenade Home

# From facing dancers and couples
Right and Left Thru
Star Thru
Slide Thru
Pass Thru
Square Thru 3
Square Thru 4
Square Thru 2
Ladies Chain
Flutterwheel
Reverse Flutterwheel
Pass the Ocean
Touch 1/4
Veer Left
Veer Right
Dosado

# From waves, lines and columns
Swing Thru
Spin the Top
Recycle
Scoot Back
Hinge
Boys Run
Girls Run
Boys Trade
Girls Trade
Centers Trade
Circulate
Bend the Line
Wheel and Deal
Ferris Wheel
Extend

# From other formations
Trade By
Pass to the Center
Circle to a Line
Double Pass Thru
Zoom
Centers Pass Thru
Centers Square Thru 3
California Twirl
Partner Trade
U-Turn Back

# From a squared set
Heads Square Thru 4
Sides Square Thru 4
