Chicken plucker (line 1): resolves
Left, left (line 13): resolves, but uses a hand twice running
  line 15, Allemande Left: left hand twice running for B1, G1, B3, G3

      B4> G3< B3> G2<
      G4> B1< G1> B2<

Nobody to face (line 18): stops at an impossible call
  line 20, Pass Thru: impossible: no starting arrangement fits B2, G2, B4, G4

      B4> B1> G1< G2<
      G4> G3> B3< B2<

Wrong corner (line 23): doesn't resolve
  at the end, partners are apart in couples 1, 3

          G3v B1v
      B4>         G2<
      G4>         B2<
          B3^ G1^

4 sequences checked, 3 with problems
