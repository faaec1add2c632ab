Week 1 quiz for Ada
===================
Write every word that uses all seven letters. There's a space for each.

1.  AEILNOT  toenail_____  elatoin_____
