                     10 kN
                       v
  ==============================
  ^                            o
  |<---------- 6 m ----------->|
