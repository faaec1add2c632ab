Week 1 quiz for Ada
===================
Write every word that uses all seven letters. There's a space for each.

 1.  ADEINST  detains_____  instead_____  sainted_____  stained_____
 2.  AEINSTV  naivest_____  natives_____  vainest_____
 3.  AEHINST  sheitan_____
 4.  AEINSTZ  zaniets_____
 5.  AEINOST  atonies_____
 6.  AEINSST  sestina_____
 7.  AEILNST  elastin_____  entails_____  salient_____
 8.  AEIMNST  inmates_____
 9.  AEINSTT  instate_____  satinet_____
10.  ABEINST  banties_____  basinet_____
11.  AEIKNST  intakes_____
12.  AAEINST  entasia_____
13.  AEINSTW  tawnies_____
14.  AEINSTU  aunties_____  sinuate_____
15.  AEINRST  nastier_____  retains_____  retinas_____  stainer_____
              ____________
16.  AEEINST  etesian_____
17.  AEFINST  fainest_____
18.  AEGINST  easting_____  ingesta_____  seating_____  teasing_____
19.  AEINSTX  antisex_____
20.  ACEINST  cineast_____
21.  AEINPST  panties_____  sapient_____
