Status at 2027-01-04T12:00:00Z

Usable compartments
  milk: T2-front
  organic: none
  cream: T2-front
  whey: T2-front

Required washes
  T1-front: full before any load (contaminated by failed load Walsh-104)
  T1-rear: empty it, then full before any load (contaminated by failed load Walsh-104)
  T2-front: full before organic (whey residue)
  T2-rear: full before any load (earlier loads unknown)
  P1: full before any load (contaminated by failed load Walsh-104)
  H1: full before any load (contaminated by failed load Walsh-104)
  H2: caustic before milk, cream (whey residue)
  H2: full before organic (whey residue)

Loads to hold
  Walsh-104 (milk)
    failed its lab test
    delivered to Mallow at 2027-01-04T08:00:00Z
  Byrne-221 (milk)
    exposed to failed load Walsh-104 in P1 at 2027-01-04T06:40:00Z
    aboard T1-rear

Aboard
  T1-rear: 7500 L of Byrne-221 (seal 40211)

28500 L loaded = 20980 delivered + 20 discarded + 7500 aboard
