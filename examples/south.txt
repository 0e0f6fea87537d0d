pool towns
pool streets towns
pool owners
pool descriptions
records parcels streets owners descriptions
S-1	High Street	Bath	state	house
S-2	Mill Lane	York	private	meadow
S-3	High Street	York	state	shop
