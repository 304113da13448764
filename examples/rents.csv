region,rent
Alder Vale,612.40
Birchmoor,655
Cold Harbour,689.90
Dunwick,742
Eastfold,781.25
Fenby,818
Glenmarsh,864.50
Highcombe,905
Ivybridge,
Juniper Flats,948
Kingsreach,999.60
Larkfield,1034
Millhaven,1092.75
Northgate,1141
Oakhurst,1187.45
Port Ellis,1236
Queensmead,1298
Redcliff,1372.10
Saltash,N/A
Thornbury,1455
Upper Weald,1528
Verity Bay,1610
Westmere,1845.50
Yarrow,2120
