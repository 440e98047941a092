b..2030406070800121317181a11323337383930414248494a40616268696a607173747677797a70818288898a80919294959698999a91a2a3a4a5a6a7a8a9a.351.27242721
b.416102a2.20304050607080013171a1124262921323334353637383930434446474a4054565a506162636768696a607173747677797a708182838788898a8094969a90a1a2a3a7a8a9aaa.357.21272124
b.2282337354.004060a0011121314161718191a1032383a30414446494a42545658536760717377797a70838486878a80919294959698999a90a2a3a4a6a7a8aaa.351.27242724
b.345474.002080a0314151617112223272829213233343637383932545658506163646667696a6072787a708183848687898a81929397989990a1a3a4a6a7a9aaa.354.21242124
b..00103040607090a001113141617191a1024262a2034363a304143444647494a4153575952686074767a7082888a83a4a5a6a7a.357.24272427
b.57.10900121416181a11333739305153545657595a506163646667696a61737779708183848687898a80929496989a90a3a4a5a6a7aaa.354.27242124
b.02a22383.0030406070a01121314161718191327203133343637393a314347494061626364666768696a60818288898a80919298999a90a2a3a4a5a6a7a8aaa.357.21272427
b.0050a001a1.102080903141617112223272829223436383044464a40515357595a50636466676a617273747677787970818486898a81939496979991a3a5a7a9a.351.24272124
b..00103040607090a0014161a1021222324262728292a203133343637393a3042484a405153545657595a51626364666768696172737778797182838486878889809395979a91a4a5a6a9a.357.24272427
b.53.00103040607090a01121317181910222324252627282a20313337393a31424446484940626367686a607173747677797a718284868889829395979894a5a6a.354.27242724
b.0aaa.00103040607090a002123242627292a203133343637393a314347494054565a51636769607173747677797a718283878889829395979892a4a6a8a.357.24272427
b.10902888.0030406070a00121416181a112223272829203133343637393a3044464a4054565a51636769607173747677797a708183848687898a8193979990a1a3a4a6a7a9aaa.351.24212421
b..00103040607090a021415161810323337383a304143444647494a415254565859526364666768607173747677797a708183848687898a80929397989a92a3a4a6a7a8a.357.21242127
b.154565950aaa.208031416171024262a2132343638393041424344464748494a405a50616466696a61727374767778797189809192939798999a92a3a5a7a8a.351.27212421
b.1191.10900121416181a103133343637393a305153545657595a506163646667696a607173747677797a71929397989990a3a4a5a6a7aaa.351.27212421
b.07a7.0010204050608090a01252920323436383a30424344454647484a4152535758595062646566686a62737475767778708283848687888a8193979992a3a4a5a6a7a8a.3514.27243137
b..1020508090114161911222425262829213233343637383930414344454647494a40525456585a506162636465666768696a6274767870828384858687888a8092989a95a.3574.31242124
b.43536304a4.1020406080901121317181911222327282924464053545556575a536465666760727476787a7182838587888980929496989a90a1a2a3a4a6a7a8a9aaa.3547.31343121
b.0353a354.003040506070a011215181910252a2041424344464748494a40515254555658595a506162636465666768696a60727476787a70818284858688898a83959792a3a5a7a8a.3577.34243727
b.0050a0.011121314161718191a112529203132343638393a30414244454648494a4165696073747576777a71828588898091999a92a4a6a8a.3577.24272434
b..00405060a011315171913272031323334363738393a3143474940515254555658595a50626466686a60727476787a71858980a1a2a4a5a6a8a9aaa.3544.21312434
b.0aaa.103070901121317181910222426282a213337393142434748494051545556595a52636567686274767870828387888a8091949596999a94a5a6a.3511.34273734
b.2040608057.31712252820323334353637383a3345474052545556585a506162646668696a6071727374767778797a7081828384868788898a80929496989a90a2a4a6a8aaa.3574.21312434
b.00a0.30405060700111314151617191a10222327282a203132333738393a304142434748494a40555a5061626364666768696a60717274757678797a718589829395979891a2a3a7a8a9a.3514.31272124
b..305070011121314161718191a13272530424446484a40515254555658595a5165696073747576777a7083848586878a8091939597999a91a2a4a6a8a9a.3544.37343727
b.2686.0010204050608090a031517103233343637383a3041424344464748494a40515254555658595a5165696073747576777a71858981929496989990a4a6aaa.3544.27373437
b.32720aaa.0010204050608090a00111214151618191a10212224252628292a213539315357595163676962737778728387888093979a91a2a3a4a5a6a7a8a9a.3541.34372734
b.159526861898.00102040608090a0114161912383243474843575364666760717274757678797a70828387888a80919394959697999a90a2a4a6a8aaa.3517.34272437
b..203040506070801141619122325272820323436383a3248405455565a50616364656667696a60717278797a718384868789809395979a90a3a7aaa.3571.21343727
b.406035456575.00102030708090a021415161813252723353730414243454748494a415559516964757673858781929397989990a1a2a4a5a6a8a9aaa.3577.34242124
b.57.004060a00111214151618191a1021222528292a20313234353638393a30414244454648494a41555950616264656668696a6173777970828486888a819990a1a2a3a4a6a7a8a9aaa.3514.24273734
b.0aaa.0010204050608090a01151910212224252628292a20313234353638393a30424446484a40515254555658595a516367696375777387839791a4a6a9a.3574.24373427
b..40600121314151617181a1021242526292a20313234353638393a314549415559506165696a60727476787a7081848586898a81959990a2a4a6a8aaa.3574.21243121
b.02a21494.2030507080112181911222327282922333436373832444546484153545556575952636466676862787182838485868788898091949596999a91a9a.3514.27312434
b.1898.0010307090a011213151718191021222528292a2033373a31494052545556585a5061636567696a61727374767778797387819295989990a2a3a4a5a6a7a8aaa.3574.21372427
b.26367686.00102040608090a04161021222324262728292a2436304243444647484a4254565850616466696a60717476797a7083878a819293949697989990a1a3a7a9aaa.3541.27343724
b..103050709021317181022242526282a203233343637383a3041424344464748494a4153575950616264656668696a60717274757678797a70919294959698999a90a1a2a4a5a6a8a9aaa.3571.24342124
b.3272.1050901151910212224252628292a21353930414244454648494a40525354555657585a50616264656668696a607475767a708183848687898a839495969790a3a7aaa.3547.34273724
b.4767.1030406070900111314151617191a12282031323334363738393a30525456585a50616264656668696a6485868091929394969798999a91a2a3a7a8a9a.3517.34312434
b.03a304a42585.112151819112225282921333435363739334445464743555750616264656668696a607173747677797a71828588898193949596979990a3a5a7aaa.3514.24373427
b..10203050708090011121314161718191a13252720313234353638393a30424446484a40525456585a506263646667686a60717274757678797a7183878980919294959698999a90a1a2a4a5a6a8a9aaa.3547.31343121
b.43633777.0010204050608090a01151910222426282a224345474840515254555658595a50616268696a61757970828384858687888a81959992a3a7a8a.3574.24372734
b.5021812989.001020304060708090a001113141617191a112324252627292234363830414244454648494a40616263656768696a617273747677787971828588898394969792a3a7a8a.3514.27213134
b.3777.0010203050708090a001215181a1122232728292233353738304243444647484a40525456585a5061626364666768696a61757971838485868789819295989990a1a3a4a6a7a9aaa.3574.21243121
b..002080a011215181910212426292a213539304142434445464748494a40515254555658595a53656761757970818284858688898a81959990a1a2a4a5a6a8a9aaa.3547.34313421
b.3979.00105090a0011141516191a1021242526292a2540525456585a50626364656667686a61858980919294959698999a90a2a4a6a8aaa.3541.21343134
b.21810757a7.3070011131517191a1325272033343536373a3043444546474a4051525354565758595a50616268696a61737779708182838788898a8091999a91a2a5a8a9a.3514.31243727
b.446455.0020307080a0112151819102123242627292a22333537383345474253575851646566696274757678708183848687898a8093979a90a1a2a4a6a8a9aaa.3511.24342737
b..001020508090a011214151618191021242526292a2132353839304142444648494a415559506162636465666768696a60717274757678797a70828384858687888a80919294959698999a9.3547.34312124
b.39793a7a.0020406080a00121416181a112529213539314347494355575062646566686a6072747576787a7083848586878a8091999a91a2a5a8a9a.3517.24272434
b.2787.105090011121314161718191a112529203132333435363738393a31454940525354555657585a506163646667696a60717476797a71828387888980929397989a93a4a6a7a.3517.24273437
b.4161.00102040608090a01121317181910222327282a203233343637383a304143444647494a41595071727374767778797a70818284858688898a80919294959698999a90a1a2a4a5a6a8a9aaa.3544.31343134
b..00105090a00121314151617181a112225282920313234353638393a30414244454648494a40515254555658595a50616264656668696a6073747576777a70828384858687888a84959690a2a4a5a6a8aaa.3544.31213427
b.5506a6.001020304060708090a00121416181a10222426282a203133343637393a3041424344464748494a4253545657585162636465666768696072747576787a7083848586878a83959791a5a9a.3514.27212431
b.51.0020406080a01131719112223272829233537324345474840515254555658595a50616264656668696a617275787970818284858688898a839495969791a2a5a8a9a.3514.27373421
b.2080.00103040607090a00111218191a10222327282a22333436373830424347484a42646668617273747677787970818486898a809192939798999a90a3a7aaa.35747.44214744
b..001020304060708090a0112131416171819113233343637383931434749405152535758595a5064666a6071727374767778797a71838789809193949697999a90a1a3a4a6a7a9aaa.35711.21344431
b.053575a5.0010406090a021415161810232426272a20353a31444546494154565950616364656667696a627375777870838486878a8091939597999a91a3a5a7a9a.35711.34243134
b.15456595.0010204050608090a01121819102123242627292a21393143444647494357516367696074767a718387898193979990a4a6aaa.35147.44314144
b.00a053.10203070809001213141617181a102122232728292a213238393153545657595061626364666768696a607173747677797a7283878880929496989a90a2a8aaa.35741.31442437
b..00103040607090a001113141617191a11232729214549405153545657595a507173747677797a71838789809193949697999a90a1a3a4a6a7a9aaa.35141.24314434
b.406001a14767.205080113141617191324262722333436373830424347484a40515258595a50626367686a60717278797a70828387888a80919298999a90a1a3a4a6a7a9aaa.35741.24373147
b.4969.00a00111218191a10212228292a23373244464840515258595a50616268696a637771828486888980919298999a90a2a4a5a6a8aaa.35714.47372127
b.4a6a.102030708090011141516191a102125292a20323337383a30414244454648494a405255585a50616367696a60727476787a708182838788898a8093979a90aaa.35417.44274737
b..405060014161a102225282a20313234353638393a3243444647484152555859506265686a607173747677797a71828384858687888983959791a2a3a4a5a6a7a8a9a.35447.21442437
b.4a6a.0010208090a001113141617191a1223242627282034363a30414248494a425850616367696a60737476777a72848688809293949697989a90a3a7aaa.35474.34373121
b.14549406a6.001020304060708090a001112131415161718191a1123272921393044464a416263676869607173747677797a708183848687898a8.35171.31244441
b.4464.00103040607090a00323436383a3149405152535758595a50636466676a61727374767778797182848688898293949596979890a1a2a8a9aaa.35714.34472444
b..203040607080113141516171910212228292a2031393a304143444647494a405153545657595a52636466676860727377787a708183848687898a8192939798999.35141.44413147
b.406001a13878.102050809011213141617181912282132333436373839304143444647494a41525354565758595064666a6072787a70a1a3a4a6a7a9aaa.35174.41313444
b.208016466696.10307090011121314161718191a1123272920323436383a3248415357595062686a60717377797a728486888091929394969798999a90a2a4a5a6a8aaa.35174.24314744
b.3070245484.40600111416191a10212327292a203233343637383a30414347494a4051535557595a516465666960727476787a7082838587888a809295989a90a1a2a3a7a8a9aaa.35114.27412434
b..004060a0012131517181a12343638304143444647494a425851636769617377797084868a809193949697999a90a1a3a4a6a7a9aaa.35714.21243421
b.5103a35a.002030507080a02131718112223242627282921323839314248494152545658595169607173747677797a70838486878a80929397989a93a7a.35114.24374131
b.39793a7a.001040506090a0213151718102123242627292a20313234353638393a30414244454648494a405152545658595a516365676960717273757778797a70818288898a8092989a90a1a2a8a9aaa.35141.27473724
b.4353632686.003070a0011191a102122242628292a2139304142434445464748494a405152545658595a506163646667696a61828387888980929394959697989a90a1a2a4a5a6a8a9aaa.35444.21473127
b..11519102123242627292a203133343637393a304143444647494a406163646667696a6172737778797083848586878a8294969890a1a4a6a9aaa.35741.24213137
b.1a9a.004060a0113171911232729203133343637393a304143444647494a406163646667696a607173747677797a7385878094969a93a5a7a.35777.24342737
b.3979.203040506070800151a1022282a20323334353637383a314244454648494253545657585263646566676861727578797182838486878889829495969893a4a5a6a7a.35474.27214134
b.5359.2030405060708001115191a102122232728292a22383042484a4153575950626466686a617377797084868a8094969a90a1a3a4a6a7a9aaa.35444.31214134
b..00103040607090a00121416181a11232729203132333738393a31434749405152535758595a5064666a607172737778797a7081828384868788898a8092989a92a3a4a5a6a7a8a.35477.34274424
b.4060.0010208090a001113141617191a1021232527292a20323436383a304143444647494a40525357585a50616268696a607173747677797a7394969790a1a2a8a9aaa.35771.47212444
b.317138781a9a.022282a203132333738393a304142434748494a40525357585a506163646667696a617278797084868a81929397989992a3a4a6a7a8a.35114.27343141
b.07a7.002030507080a011215181912242628243536324344454647484054565a5263646566676861727374757677787973878091929598999a90a1a3a5a7a9aaa.35474.21413431
b..102030708090022282a2034363a304142434748494a415253575859506162636768696a607172737778797a7082888a819495969990a1a3a7a9aaa.35471.44473444
b.2a8a.2050800111213151718191a10212426292a2031343536393a304142434445464748494a4152545658595162636567686960727374757677787a70828486888a819495969993a5a7a.35777.24414734
b.504969.0030406070a0011121518191a102125292a20313436393a3245484052535557585a5062686a60717374757677797a708485868a809395979a90a1a2a3a7a8a9aaa.35447.21273724
b.3474159507a7.00203040607080a0013171a1129214940535456575a5163646667696172757879708182838485868788898a8093979a92a3a4a5a6a7a8a.35114.37244734
b..0020406080a031710212327292a2139304142434748494a43575062686a6179708182838788898a8192989992a3a4a5a6a7a8a.35177.31413424
b.51.1040609001112131718191a1023272a213233373839304143444647494a415253545657585950616268696a6173777970818288898a80919397999a90a1a2a4a5a6a8a9aaa.35144.27214741
b.584969.01113141617191a1122232728292133373931424344464748494054565a506162636768696a6082888a819990a2a3a5a7a8aaa.35477.44474434
b.07a708a8.0010208090a0213141617181024262a2133373930424347484a40525357585a52888091929394969798999a91a2a3a7a8a9a.35111.37443134
b..00103040607090a001113141617191a10212224252628292a213233373839304143444647494a407173747677797a709193949697999a90a1a2a4a5a6a8a9aaa.35771.47442431
b.4363554969.10406090011121314161718191a10212228292a213233373839314446494054565a52686073777a7084868a8091999a91a4a6a9a.35771.24474121
b.0aaa.0020304050607080a0218112327292034363a31434749406163646667696a607173747677797a738587809193949697999a9.35741.21243134
b.208003a31595.103070901121314161718191426213233373839314446494364666760727476787a708182838788898a8194969990a2a3a7a8aaa.35477.34213141
b..003040506070a011213171819103133343637393a305153545657595a50616264656668696a60727476787a70a3a4a5a6a7aaa.35141.31272427
b.4a6a.3040506070014161a10212324252627292a20323334353637383a32444648425355575850616364656667696a607173747677797a73848586878192949596989990a1a3a7a9aaa.35747.21442437
b.2888.004060a031710232426272a22333436373830414248494a4052585a516263646667686962737778738780919298999a90a1a2a8a9aaa.35177.41312744
b.0aaa.1030709001113141617191a102123242627292a204143444647494a4152535758595172737476777879708183848687898a8092939597989a95a.35771.21343734
