code,words,destination,note
622,fish* for the family,6340,Fishing mainly to feed the household is subsistence work.
622,fish* to eat,6340,Fishing mainly to feed the household is subsistence work.
6222,fish* in cages,6221,Keeping fish in cages or ponds is fish farming.
622,fish* for tourist*,5113,Taking visitors out to fish is guiding.
6340,sell* the catch,6222,Fishing mainly for sale is market work.
6222,resell* fish,5211,Selling fish that others caught is trade.
61,grow* for the family,6310,Growing mainly to feed the household is subsistence work.
6310,sell* the harvest,6111,Growing mainly for sale is market work.
6111,daily wage* farm*,9211,Hired hands who don't plan the work are laborers.
3152,pilot* canoe*,8352,Running a small open boat needs no officer's license.
835,paddl*,9331,Moving a boat by paddle or pole is an elementary occupation.
7115,engine* repair*,7233,Repairing a boat's engine is a mechanic's work.
