# Station beam, with a cabin on the overhang
             3 kN/m               cabin 10 kN
  v v v v v v v v v v v v v v v        |
                                       v
  ======================================
  ^                           o
  A                           B
  |<---------- 7 m ---------->|<- 2 m >|
