pool towns
pool streets towns
pool owners
pool descriptions
records parcels streets owners descriptions
N-1	High Street	York	private	shop
N-2	Mill Lane	York	church	meadow
N-3	High Street	Ripon	private	house
