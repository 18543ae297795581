code,parent,title
3,,Technicians
315,3,Ship officers and pilots
3151,315,Ships' engineers
3152,315,Riverboat captains and pilots
5,,Service and sales workers
511,5,Travel attendants and guides
5111,511,Boat stewards
5113,511,River and fishing guides
521,5,Street and market sellers
5211,521,Market stall sellers
5212,521,Street food sellers
6,,"Farming, forestry and fishery workers"
61,6,Market farmers
6111,61,Field crop growers
6112,61,Tree crop growers
6121,61,Livestock raisers
62,6,Market forestry and fishery workers
6210,62,Forest product harvesters
622,62,Fishery workers
6221,622,Fish farmers
6222,622,River and lake fishers
6223,622,Deep-sea fishers
63,6,Subsistence workers
6310,63,Subsistence crop farmers
6320,63,Subsistence livestock farmers
6340,63,Subsistence fishers and gatherers
7,,Craft workers
7115,7,Wooden boat builders
7233,7,Boat engine mechanics
7318,7,Net and basket makers
751,7,Food processing workers
7511,751,Fish salters and smokers
7513,751,Cassava flour makers
8,,Machine operators and crews
835,8,Boat crews
8351,835,Deckhands
8352,835,Motor canoe and ferry operators
9,,Elementary occupations
921,9,Farm and fishery laborers
9211,921,Crop farm laborers
9216,921,Fishery laborers
933,9,Transport laborers
9331,933,Canoe paddlers
9333,933,Dock porters
