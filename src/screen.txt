100┤·         ·         ·         ·         · 1/9 Uphill  n next
   │                                          Stamp a cloud (c), pick it up (g)
   │                                          and make it climb.
   │                                          ✗ n >= 15  6
   │                         ⢢                ✗ slope >= 2  0.462
 75┤·         ·         ·     ⢣   ·         · ✓ r >= 0.7  0.778
   │                           ⢣          ⢀⡠⠔ ─────────────────────────────────
   │                            2     ⣀⠤⠔⠊⠁   ─ all    n 6  mean 51.7, 47.5
   ╋                             ✚⣀⠤⠒⠉          slope +0.462  r +0.778
   │                         ⢀⡠⠔⠊⠉⢣           ● blue   n 3  mean 30.0, 36.7
 50╋·         ·       ⢀⠄·✚⠤⠔⠊⠁    ·⢣        ·   slope +0.750  r +0.982
   │               ⢀●⣀⠤⠒⠉           ▲         ▲ orange n 3  mean 73.3, 58.3
   │            ⢀⡠⠔⠒⠉                ⢣          slope -2.000  r -1.000
   ╋        ⣀⡠⠔⠊●                     ⢣
   │    ⣀⠤⠒⠉●⠊⠁          ·· · ··       ⠣
 25┤⡠⠔⠒⠉ ⠠⠔⠁  ·         ·       · ·         ·
   │                  ··         ··
   │                  ·           ·
   │                  ·           ·
   │                   ··       ··
  0┤·         ·         ··· · ··  ·         ·
   └0────────25─╋──────50╋───────75───────100
▲ orange  (60, 15)  brush 15, rising cloud
? help  Space point  s spray  c cloud  1-4 group  d/g pick up  m shade  q quit
