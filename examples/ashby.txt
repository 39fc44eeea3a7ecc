Mary Hale (1) = John Ashby = (2) Ann Roe
1802-1830     | 1798-1870  |
              |            |
      +-------+---+       (A) see sheet 2
      |           |
  Thomas (B)    John
  b. 1825       1833-1834
