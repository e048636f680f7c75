meters,gate,chapel,rose,lily,oak,elm,meadow
gate,20,120,260,340,420,700,950
chapel,120,20,150,230,330,600,850
rose,260,150,20,90,300,520,760
lily,340,230,90,20,260,450,690
oak,420,330,300,260,20,300,540
elm,700,600,520,450,300,20,260
meadow,950,850,760,690,540,260,20
