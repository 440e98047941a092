9..1030507041223252621323637314345474051575850616467686073757870818283858687888.354.272124
9.420484.0020608011710282133353731424345464741525354555657506167686071737577787182838586878.351.242724
9.1272.02223252628213437304147484152565751626365666761737475777384858.351.272427
9.2565276748.305001810212226272820313233353637383042434445464841575061626365666768647.351.272124
9..0030405080112131516171021232527282031373830414246474840525658536560727476787.351.242124
9.44472868.30500111213151617181021222627282038304142434546474841525354555657507173757778708187888.354.212724
9.3252.02226282031323637383041434547484153555752666273757671838485878.354.272127
9.42433656.0121416181223252620313233353637383142464740535558506468617273757677728385868.357.242724
9..102040607001113141517181022232526282031373831424345464740525355565850727476787.357.212421
9.24345464.0414748415253545556575162636566676072737576787081828384858687888.354.272427
9.44.02224262820323334353638304345484051525355565758516266676073757870818283858687888.357.242724
9.3353.03236383142464740535558506162636566676860717778718283848586878.357.242724
9..1070018112325272236304243454648405152565758506167686071737577787182838586878.351.242724
9.2868.0030508011216171021222325262728223630424345464843555263656660717375777870888.351.242127
9.40450787.0010206070800121315161812232526213233353637304143454748405355585162666761777.357.242124
9.43.00102030506070801121617112427213233353637314244464744506264666864708187888.3544.313427
9..003050802131415161122232425262720313335373830434548415752636566607273747576787081838587888.3544.272421
9.31415143.001020406070800111216171810212226272822363143454740525354555658506263656668627375767081828384858687888.3544.313727
9.305012721575.0020406080112131415161710232528213233353637304243444546484254565167607177787184878.3577.242124
9.412565.0010305070801171122242627203334353830414246474841535557516365676273747576718283848586878.3544.312127
9..103050701121314151617102223242526282233353630414244464748405152535455565758516263656667607173757778708182848687888.3517.342437
9.06860787.107001214161810222324252628203234363830424446484052545658536465647182838586878.3517.242734
9.3050453757.002060800111315171810212226272821323335363731434547405850616264666768617274767772838485868.3577.342137
9.2666.00203040506080114171022242628213437304243444546484051535557585063656860727678718385878.3517.243121
9..20305060113151710222325262820313334353738324345464054585068607273757678708286888.3571.342421
9.216105852767.00204060800131518112223242526272031333537383243444546415751626466676173757770838485888.3547.313731
9.47.102040607021416112223252627203833444540525354555658506162636566676860737578718286878.3571.342127
9.1070.00408001213151618102127282132333536373042434546484152545657516263646566676072737576787081828687888.3541.372734
9..00104070800111417181021232527282031323334353637383041424647484157506364656860727374757678718283848586878.3541.343731
9.206047.0030405080213151613242521323335363730424344454648415253555657506264666860717273757677787084888.3577.212431
9.3050216145.204060315102122242627282132333536373143444547415751636567607276787082838586888.3541.273421
9.47.1020607021315161021222325262728213437304345484051535557585061646768627375767081828384858687888.3517.343124
9..001040708001114171810212324252728213437304144474840515253555657585263646566607174777870818283858687888.3577.342131
9.03831777.002040608001213141516181325213334353732464254565062636465666864708182848687888.3514.373124
9.42.102030405060700111314151718122325262032343638304142434445464748405254565850626364656668607274767871878.3574.212431
9.0888.0010708001418102123242527282031333537383043444548405850616264666768617375777182838586878.3511.243734
9..00103050708011711373041434547484058506263656668617273757677718286878.3577.243137
9.0888.30405001112131516171810212224262728203438304142434546474841525354555657536465617374757771828486878.3571.373421
9.461777.0030405080213141516102122262728213236373142434445464741535455575162666760737475787.3574.212431
9.10305070.0020406080112141617112325272031373830414344454748425355565061636465676861747771828486878.3511.272421
9..001040708001315181123242527213236373043454840515253555657585061646768627374757670818283858687888.3571.243427
9.46.107011315171021232425272821323334353637324345464254565167607172737475767778708183848587888.3514.243137
9.1171.00206080314151022242628203233353638304448405253555658506264666863747572868.3571.243734
9.315104843757.0040800111417181123242527223334353631424344454647435455506468607174777871838485878.3571.342131
9..206031415103234363830424446484052545658506264666860828486888.3517.243421
9.3555.305001112161718102224262821343730414447484256506263656668607276787182838586878.3517.273421
9.0040803252.206011216171127233435304144474840515355575850616263646566676860717276777871878.3571.342124
9.440888.00104070802131415161021222325262728233435304143454748405152535455565758506468607172767778728385868.3547.313427
9..10700111315171810222426282132333435363730414244464748405254565850616264666768607374757873858.3571.342131
9.48.10407001213141516181122232425262721333537314447405152545657585063646568607273747576787081838587888.3574.373421
9.335348.1020305060700181142464740515758506263656668607177787081838587888.3514.272127
9.20602868.003040508001112141617181124272133353730414447484053545558506364656860717477787084888.3511.243437
9..002030405060800131415181021222426272820323436383147405153555758506264666860717375777871878.3517.342724
9.2666.10305070012141618102127282032333435363830484152545657506365686174777082838586888.3544.312737
9.21315161.10203050607041032343638314447405253545556585062646668607273747576787081828687888.3571.243437
9.2565.001070800111213151617181021232527282031333537383051575850616365676861727375767770838485888.35147.314437
9..2060011121416171810232425282032333536383041424647484051575850616365676861727375767770838485888.35477.443141
9.410888.0020406080213151610222325262820313236373831424647405355585061626365666768627375767184878.35474.274744
9.008003831777.3050213151611232527213437314447405157585163646567647182838586878.35171.244727
9.40.0080013141518112224262720313335373831424446474051525657585062636566686182838586878.35411.444134
9..1030507001216181032363831434547405254565850727678708283848586888.35111.472721
9.314151.00204060800111216171810212226272820313738304143454748415253555657526365666072737576787184878.35447.274424
9.00803656.1030507001112161718102122262728203137383041434547484152535556575061626667686072737576787184878.35741.473734
9.31510484.00203040506080011121617181028203132333536373832434546415253555657506162636566676860717276777870818283858687888.35741.373421
9..003040508011213151617102123252728203137383041424647484354555062646668607873858.35441.212447
9.2060.3050011131517181122232526272233353630424345464840515256575850616768607173757778708183848587888.35144.242724
9.206047.001030507080112131516171223252620313236373830414748405153555758516263656667627375767082838586888.35177.244447
9.21315161.102060700181223252620313738305157585266607273757678708286888.35744.472141
9..00204060802131516102127282041474842535556506263656668607172767778708187888.35774.342131
9.0181.003050801121617122620414243454647484051525355565758507172737576777870818283858687888.35711.214744
9.33530686.00102030506070801121617112226272236305152535556575851626364656667607274767873858.35111.243744
9.11711272.0010304050708041022232526282031323334353637383042434445464841535557506163646567686072737475767870888.35447.212724
9..0020406080112131516171021222627282041424647484152535556575172737576777081828687888.35111.444127
9.0585.001020607080012131516181223252621323335363730414345474841525355565751636567607871878.35144.242141
9.3252.022262820333538304142434546474841525657506365686173747577708183848587888.35771.443437
9.0484.1040700121315161812232526213233353637314246474051575851626466676071727677787.35744.243121
9..24345464052545658506162666768607172737475767778718283848586878.35717.374447
9.26660787.102030506070013141518122426203137383042434445464841525456575167617273747576777081828384858687888.35177.344131
9.26663858.00203050608001113151718102224262820313236373830414748405256585068617375777084888.35411.272144
9.41.001020607080112131516171022242628213730414243454647484052535556585266607172737576777870818487888.35747.442421
9..20304050601121617102122232526272820333538314246474051525355565758536560727476787.35741.212421
9.2767.10304050700131518102127282031323637383042434546484253555651626365666763757.35441.312124
9.3555.001030405070800111315171810212728203132363738304243454648405152565758506163656768607172737576777872868.35471.312127
9.0080.10203050607011213141516171127203132333536373830424345464842565061626365666768607173757778708385888.35117.444741
9..001020305060708001112131516171811333435373041474840515758506162636566676860717375777871878.35444.272141
9.1828486878.002030506080112161710212226272820313236373830414748425651626365666760717273747576777873858.35111.472441
9.453858.001030405070800111315171810212728203134373830414243454647484053555850626466686.35714.213431
9.107014743757.002030405060800111315171810232528213730424345464840525658516467618385878.35114.342737
9..001020305060708001112131516171811333537304142464748405152535556575851626667607276787284868.35774.473141
9.117146.0121315161811242720313335373831424345464740535558506162636566676860717477787284868.35174.274734
9.01812868.00102030405060708011710212223252627282031323637383142464742535556506365686071737577787384858.35774.414441
9.2868.102060701121617112223252627203831424647405152565758506167686071737577787384858.35774.244721
9..001020607080013151810212728203137383243454640515253555657585162666760717375777871878.35444.274721
9.43.0222426282233353630434548405153555758516263656667627375767384858.35417.372744
9.266608286888.102030405060700111718102122262728203233353638324641535557516760717778718385878.35414.343121
9.2060.00304050801121315161710212325272821323335363732434546405253555658506162666768607177787081838587888.35714.473424
9..001030507080314151223252621323335363730414345474840515758506162666768607177787081838587888.35474.343731
9.41.1020607001112131516171810232425282041434547484052535556585072737576787081838587888.35414.213427
9.22622666.0080012161813252031373830414246474840515758536561727677718286878.35771.444147
9.1373.00107080213151610222426282032333536383041424647484051575850616365676861727375767770838485888.35774.342441
