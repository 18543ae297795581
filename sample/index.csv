phrase,code
boat engineer,3151
engine room,3151
captain,3152
pilot,3152
steer* riverboat,3152
steward*,5111
cook* on a boat,5111
guide*,5113
tourist* fishing,5113
market stall,5211
fishmonger,5211
street food,5212
fries fish,5212
farmer,6111
grow* cassava,6111
grow* jute,6111
grow* acai,6112
grow* cocoa,6112
orchard,6112
rais* cattle,6121
herd* buffalo,6121
tap* rubber,6210
gather* nuts,6210
gather* acai,6210
logger,6210
fish farm*,6221
rais* fish,6221
fish pond*,6221
fisher*,6222
fishes,6222
fishing,6222
catch* fish,6222
harpoon*,6222
fisher*,6223
fishing,6223
trawler,6223
farmer,6310
grow* cassava,6310
garden plot,6310
keep* chickens,6320
keep* pigs,6320
fisher*,6340
fishes,6340
fishing,6340
catch* fish,6340
hunt*,6340
gather* shellfish,6340
build* boat*,7115
build* canoe*,7115
caulk*,7115
mechanic,7233
repair* engine*,7233
mak* net*,7318
weav* basket*,7318
salt* fish,7511
smok* fish,7511
toast* flour,7513
cassava flour,7513
deckhand,8351
boatman,8351
sailor,8351
boatman,8352
ferry*,8352
driv* motor canoe,8352
farmhand,9211
weed* fields,9211
haul* net*,9216
gut* fish,9216
boatman,9331
paddl*,9331
paddl* canoe*,9331
porter,9333
carr* cargo,9333
unload* boat*,9333
