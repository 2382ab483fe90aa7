# A library to start from, with common calls from their usual formations.
#
# Only a hand that's newly taken is listed. So Trade and Hinge, which use a hand that's already
# held, list none, and California Twirl and the calls from a wave start with none.

# One dancer

call U-Turn Back, U Turn Back
  from  a^
  to    av

call Face Right
  from  a^
  to    a>

call Face Left
  from  a^
  to    a<

# Two dancers

call Dosado
  from  bv / a^
  to    bv / a^

call Pass Thru
  from  bv / a^
  to    a^ / bv

  from  a^ bv
  to    a^ / bv

call Star Thru
  from  bv / a^
  to    a> / b>
  boys a
  girls b
  hand right for a
  hand left for b

call Slide Thru
  from  bv / a^
  to    a> / b>
  boys a
  girls b

  from  bv / a^
  to    a> / b<
  boys a b

  from  bv / a^
  to    a< / b>
  girls a b

call Turn Thru
  from  bv / a^
  to    b^ / av
  hand right

  from  a^ bv
  to    b^ / av
  hands none then right

call Touch 1/4, Touch a Quarter
  from  bv / a^
  to    a> / b<
  hand right

call Hinge
  from  a^ bv
  to    a> / b<
  mirror

call Half Sashay
  from  a^ b^
  to    b^ a^

call California Twirl
  from  a^ b^
  to    bv av
  boys a
  girls b
  hands none then right for a
  hands none then left for b

call Partner Trade
  from  a^ b^
  to    bv av

call Trade
  from  a^ b^
  to    bv av

  from  a^ . b^
  to    bv . av

  from  a^ . . b^
  to    bv . . av

  from  a^ bv
  to    b^ av
  mirror

  from  a^ . bv
  to    b^ . av
  mirror

  from  a^ . . bv
  to    b^ . . av
  mirror

call Run
  from  a^ b^
  to    b^ av
  named a
  mirror

  from  a^ bv
  to    bv av
  named a
  mirror

call Zoom
  from  a^ / b^
  to    b^ / a^

# Facing couples

call Right and Left Thru
  from  cv dv
        a^ b^
  to    bv av
        d^ c^
  hands right then left

  from  a^ cv b^ dv
  to    bv av / d^ c^
  hands none then left

call Ladies Chain, Two Ladies Chain
  from  cv dv / a^ b^
  to    bv dv / a^ c^
  boys a d
  girls b c
  hands none then left for a d
  hands right then left for b c

call Flutterwheel
  from  cv dv / a^ b^
  to    cv av / d^ b^
  hands right then none for b c

call Reverse Flutterwheel
  from  cv dv / a^ b^
  to    bv dv / a^ c^
  hands left then none for a d

call Square Thru 2
  from  cv dv / a^ b^
  to    b< a> / d< c>
  hands right then left

call Square Thru 3
  from  cv dv / a^ b^
  to    d^ c^ / bv av
  hands right then left then right

call Square Thru 4, Square Thru
  from  cv dv / a^ b^
  to    c< d> / a< b>
  hands right then left then right then left

call Lead Right
  from  cv dv / a^ b^
  to    c< a> / d< b>

call Veer Left
  from  cv dv / a^ b^
  to    a^ b^ cv dv

call Veer Right
  from  cv dv / a^ b^
  to    cv dv a^ b^

call Step to a Wave
  from  cv dv / a^ b^
  to    a^ cv b^ dv
  hand right

call Pass the Ocean
  from  cv dv / a^ b^
  to    a> / b< / c> / d<

# Lines, waves, boxes and diamonds

call Swing Thru
  from  a^ bv c^ dv
  to    b^ dv a^ cv
  hands none then left for a d

  from  av b^ cv d^
  to    cv a^ dv b^
  hands none then left

  from  bv dv / a^ c^
  to    b^ dv a^ cv
  hands right then left for a d
  hands right then none for b c

call Spin the Top
  from  a^ bv c^ dv
  to    b> / a< / d> / c<
  hands none then left for a d

  from  bv dv / a^ c^
  to    b> / a< / d> / c<
  hands right then left for a d
  hands right then none for b c

call Recycle
  from  a^ bv c^ dv
  to    bv av / d^ c^
  mirror

call Bend the Line
  from  a^ b^ c^ d^
  to    a> d< / b> c<

  from  a^ b^ cv dv
  to    a> c< / b> d<
  mirror

call Wheel and Deal
  from  a^ b^ c^ d^
  to    bv av / dv cv

  from  a^ b^ cv dv
  to    bv av / d^ c^
  mirror

call Double Pass Thru
  from  av / bv / c^ / d^
  to    c^ / d^ / av / bv

call Box Circulate, Split Circulate
  from  a^ bv / c^ dv
  to    c^ av / d^ bv
  mirror

call Scoot Back
  from  a^ bv / c^ dv
  to    b^ av / d^ cv
  mirror

call Diamond Circulate
  from    a>
        b^ cv
          d<
  to      b>
        d^ av
          c<
  mirror

call Flip the Diamond
  from  a> / b^ cv / d<
  to    b> / a< / d> / c<
  mirror

# All eight

call Circulate, All 8 Circulate
  from  a^ bv c^ dv / e^ fv g^ hv
  to    e^ cv g^ av / h^ bv f^ dv
  mirror

  from  a^ b^ cv dv / e^ f^ gv hv
  to    e^ f^ bv av / h^ g^ cv dv
  mirror

  from  a^ bv / c^ dv / e^ fv / g^ hv
  to    c^ av / e^ bv / g^ dv / h^ fv
  mirror

  # The ends alone.
  from  a^ . . bv / c^ . . dv
  to    c^ . . av / d^ . . bv
  mirror

  # The centers alone. The dots keep this from fitting when all eight are named.
  from  . . / . a^ bv . / . c^ dv . / . .
  to    c^ av / d^ bv
  mirror

call Couples Circulate
  from  a^ b^ cv dv / e^ f^ gv hv
  to    e^ f^ bv av / h^ g^ cv dv
  mirror

call Ferris Wheel
  from  a^ b^ cv dv / e^ f^ gv hv
  to    bv av / fv ev / d^ c^ / h^ g^
  mirror

call Extend
  from  av bv / c^ dv e^ fv / g^ h^
  to    c^ av e^ bv / g^ dv h^ fv
  mirror

call Trade By
  from  a^ b^ / cv dv / e^ f^ / gv hv
  to    bv av / e^ f^ / cv dv / h^ g^

call Pass to the Center
  from  av bv / c^ d^ / ev fv / g^ h^
  to    dv cv / av bv / g^ h^ / f^ e^

call Circle to a Line
  from  av bv / c^ d^ / ev fv / g^ h^
  to    av bv dv cv / f^ e^ g^ h^

call Separate Around One to a Line
  from  a^ b^ / c> . . d< / e> . . f< / gv hv
  to    c> d< / a> b< / g> h< / e> f<
  named a b g h

  # The same, for when those four aren't named again.
  from  a^ b^ / c> . . d< / e> . . f< / gv hv
  to    c> d< / a> b< / g> h< / e> f<

call Four Ladies Chain
  from  av bv / c> . . d< / e> . . f< / g^ h^
  to    hv bv / c> . . e< / d> . . f< / g^ a^
  boys b c f g
  hands none then left for b c f g
  hands right then left for a d e h

call Four Ladies Chain 3/4
  from  av bv / c> . . d< / e> . . f< / g^ h^
  to    dv bv / c> . . h< / a> . . f< / g^ e^
  boys b c f g
  hands none then left for b c f g
  hands right then left for a d e h

# Getting home. Each of these ends in a squared set, with each boy beside the girl he meets.
# Nobody is walked back to their own spot, even by Promenade Home, and the new heads are whoever
# these pictures leave at the head positions.

call Allemande Left
  from  av bv / c> . . d< / e> . . f< / g^ h^
  to    av bv / c> . . d< / e> . . f< / g^ h^
  boys b c f g
  hand left

  from  a> b< c> d< / e> f< g> h<
  to    bv cv / a> . . d< / e> . . h< / f^ g^
  boys a c f h
  hand left

  from  a< b> c< d> / e< f> g< h>
  to    av bv / e> . . c< / f> . . d< / g^ h^
  boys b d e g
  hand left

  from  av bv cv dv / e^ f^ g^ h^
  to    cv dv / b> . . h< / a> . . g< / e^ f^
  boys b d e g
  hand left

  from  a^ b^ c^ d^ / ev fv gv hv
  to    bv cv / a> . . d< / e> . . h< / f^ g^
  boys a c f h
  hand left

  from  a^ b^ c^ d^ / ev fv gv hv
  to    cv dv / b> . . h< / a> . . g< / e^ f^
  boys b d e g
  hand left

call Right and Left Grand
  from  av bv / c> . . d< / e> . . f< / g^ h^
  to    hv gv / f> . . e< / d> . . c< / b^ a^
  boys b c f g
  hands right then left then right then left

  from  a^ bv c^ dv / e^ fv g^ hv
  to    ev fv / g> . . a< / h> . . b< / c^ d^
  boys b c f g
  hands none then left

call Promenade, Promenade Home
  from  av bv / c> . . d< / e> . . f< / g^ h^
  to    av bv / c> . . d< / e> . . f< / g^ h^
  boys b c f g

  from  av bv c^ d^ / ev fv g^ h^
  to    av bv / f> . . d< / e> . . c< / g^ h^
  boys b c f g
