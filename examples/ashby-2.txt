       (A)                 Thomas (B) = Eliza Wood
        |                             |
   +----+----+                      Edith
   |         |                      b. c. 1860
  John     Sarah
  b. 1838
