7..0010305060011151610212224252620323334363145405254565.357.2421
7.244425452646.012141611252036314541535551656.351.2724
7.115132.001020405060311222425203132343536304244464.357.2124
7.36.20304011213141510212526203132343536304244464.357.2421
7..002040600111214151610424446415550666.351.2724
7.0262.1050012141611323435324344415254555.357.2124
7.2040.00103050600111214151611222324252332444155506264666.357.2124
7.224214540565.002040601151026204244464254536.354.2724
7..01214161021222425262132343530424446405152545556516264656.351.2427
7.1020405034.0060011151610212224252620414244454640515254555650666.351.2721
7.21413334.0111516102123252620424446405152545556516264656.357.2427
7.3036.0010204050600121314161224213530424446405152545556506264666.357.2124
7..012141611252036314345415254555163656.351.2724
7.1030501555.00600323436304142444546425450616365666.357.2427
7.2242331656.0020406002123252622343243444152545550666.357.2124
7.2040.10500212224252621454061626465666.3571.2127
7..006001214161125203234363042444640525456506264666.3514.2721
7.1656.001050602141122242520363056506264666.3544.3137
7.145436.1030501232522343043464052545651656.3574.3721
7.0030602646.204001213141610222426203233343632444153555063666.3541.2127
7..0020406001214161022232426203631434540525456506264666.3541.2737
7.006004641555.1030501131510212325262031333536314243444540535650616365666.3547.3137
7.3133.0020406004244464051555650626364666.3541.3437
7.322343.2040112141510262031353632444152545550666.3544.2127
7..0121416102224262132333435314345405356536.3514.2737
7.12521656.20400111315161022232426213335314243444540525354565063666.3547.3121
7.115102622545.00102040506001214161122242520333630565163656.3577.2127
7.3021411656.001050601151021252620323436304145464152545550666.3577.3137
7..300111214151612232420313234353630424344464263646.3574.3134
7.35.0020406004244464052545650626364666.3544.2131
7.1050331656.3011213141510222324262135314244454051525455565.3511.2437
7.135316264656.00601121415102123252622343042444640525456536.3514.2421
7..0020406012224252234334051535556506162636465666.3571.3424
7.0262.2030401121314151224213234353043464253545061626465666.3577.3431
7.2040.01214161022242620323436304244464051535556506162636465666.3517.2434
7.2545.20304001214161022242620323436335.3514.2421
7..0010305060310232620323436305254565.3547.3421
7.0161.00204060213141320313335363041424344454640535650626364666.3541.3727
7.3235.0010204050600121416103132343536314541525455516264656.3577.2124
7.105023431555.0020304060123252031333536306264666.3547.3431
7..204011214151026203135363041424445464051555651656.3511.2437
7.0020304060.1050112131415102223242622333431434540515556506264666.3517.3431
7.2040.001050600111516102224262031353630515556516264656.3517.3427
7.2343.001020405060011121415161022242621525455506165666.3577.3431
7..0020406001214161022242620323436314243444540515254555650626364666.3544.2127
7.11511656.002040600121416104244464052545650666.3571.3431
7.2444.204011214151122232425233043464051525354555650616365666.3547.3134
7.3011512242.002040602141021252621323435304243444641525354555163656.3514.2437
7..1020304050310232620313233343536304143454640525354565063666.3511.2434
7.22420666.001050600121416102125262031353630464152545551656.3514.2721
7.331454.10500111214151610262135304640525456516264656.3571.2437
7.21413536.10305001612232420313536304346415552646.3511.2724
7..203040112131415132330414345464053565163656.3517.2421
7.0666.102040502141021252622343142444542545263646.3541.3734
7.3136.00601151224204142434445464051535556516264656.3547.2124
7.006034.2040214102620333631424445405152545556506264666.35141.3134
7..012141610212224252620313536314243444541555163656.35747.4437
7.3102622545.0020406001112141516112224252132343531424445415551626364656.35471.2144
7.03630565.1020304050012131416102122242526233042434446415355516264656.35717.4437
7.10500464.30112131415112223242520313536314345405356506264666.35711.3421
7..10203040500131610212526233042444642535450626364666.35774.3147
7.2343.1020405001112131415161123252036304346415253545552646.35177.3444
7.10502242.20400333631424445405152545556506264666.35414.2124
7.00601151.10204050122232425203336304142444546425354536.35114.2747
7..103050011131516102122242526213233343530434641535552646.35771.2421
7.2040341656.001050600111315161032343631454254536.35417.2144
7.2444.00102030405060112131415102620323334363041454640525354565163656.35141.2721
7.012141612646.0020406011510212526203133353630616365666.35474.2747
7..0020406002123252620313536304142444546405254565.35471.3421
7.05254565.002030406001112141516102224262155506264666.35111.2421
7.2343.00203040601151022242620313536304244464.35744.2441
7.33.1020405001611222425214244454056516264656.35474.4741
7..10203040500121314161021222425262031323334353630434640515355565163656.35774.3137
7.0262234336.01214161122232425213530464153555061626465666.35747.3744
7.0363.20304001213141610222426233342545063666.35771.2431
7.303536.102040501151026203631454152545552646.35477.4131
7..10305001113151611252032333436304143454640525456506264666.35744.4121
7.1050.303223334314540515355565163656.35144.4741
7.2141.00203040600111516122420313536304244464152545552646.35117.3437
7.2040.103050310222324262036304244464051555650666.35474.4131
7..10203040500111315161122242521333531424445405153555651626364656.35471.4741
7.2040.001030506031125203233343630414345464052545651626364656.35774.2124
7.20401656.0010506021411222324252033363046405650666.35411.3747
7.35.1020304050113151022242620313233343536304143454640515254555651656.35711.2447
7..30213141125233042444640525354565263646.35177.4431
7.1454.001020304050600161023262132343530464155506264666.35711.3744
7.0363.0020406011510262042444641555061626465666.35771.4724
7.20401151.302131410212526203132333435363042434446405253545652646.35171.3447
7..2030401131510212224252623315253545550626364666.35171.2447
7.0565.105001112141516103132343536304244464155506165666.35141.4741
7.115112521656.00203040600121416132031333536335263646.35411.3731
7.214112520565.10203040500131610222426223334304244464350616365666.35414.2724
7..105001112141516102224262046415253545550616365666.35141.2731
7.046436.00203040600131611252331424344454254506165666.35477.3141
7.3134.00204060011121415161022242621353041424445464051555651626364656.35177.4134
7.2545.1030500111315161125223334304145464350616365666.35447.2127
7..10500121416103133353630414546425354516264656.35174.3134
7.1252.102030405001213141610262233343041434546425450626364666.35747.4121
7.2444.102030405001213141610212224252620313233343536314345405152545556536.35141.4727
7.00204060.105011510212224252620313234353630515254555651656.35117.3444
