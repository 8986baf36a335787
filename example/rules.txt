# The washes, from the weakest to the strongest.
wash rinse    takes 5m   lasts 12h
wash caustic  takes 20m  lasts 24h
wash full     takes 45m  lasts 48h

# The wash that must separate two loads. A dash means that none is needed.
before         milk     organic  cream    whey
after milk     -        caustic  rinse    -
after organic  -        -        rinse    -
after cream    caustic  caustic  rinse    rinse
after whey     caustic  full     caustic  -

# The wash that clears a failed load or a broken seal.
after failure  full

compartment T1-front T1-rear T2-front T2-rear
pump P1
hose H1 H2
