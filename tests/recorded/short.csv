sequence,verdict,average,probability
0,admitted,0,0
11400714819323198485,admitted,613566757,0
4354685564936845354,admitted,1753047878,0
15755400384260043839,admitted,2729745981,0
8709371129873690708,admitted,4180482541,0
1663341875487337577,admitted,6037537778,0
13064056694810536062,admitted,7629299409,0
6018027440424182931,admitted,9607233278,76247886
17418742259747381416,full,11916171923,377792610
10372713005361028285,admitted,13281695433,749373091
3326683750974675154,early_drop,15065710912,4294967296
14727398570297873639,full,16594867037,533662162
7681369315911520508,admitted,17292005530,580138062
635340061525167377,full,18503119566,781063488
12036054880848365862,early_drop,19541217312,879606561
4990025626462012731,admitted,19817448622,748500935
16390740445785211216,early_drop,20667785074,990970078
9344711191398858085,full,21396644890,853780686
2298681937012504954,admitted,21407815118,854525368
13699396756335703439,forced_drop,22030956356,4294967296
6653367501949350308,forced_drop,22565077417,4294967296
18054082321272548793,forced_drop,22409328711,4294967296
11008053066886195662,forced_drop,22275829820,4294967296
3962023812499842531,forced_drop,22161402199,4294967296
,idle,13955868434,
15362738631823041016,admitted,11962172942,224815889
8316709377436687885,admitted,10866857848,157356246
1270680123050334754,admitted,10541583096,138501298
12671394942373533239,admitted,10262776166,120944040
5625365687987180108,admitted,10637365556,156373833
17026080507310378593,admitted,11572008933,258671812
9980051252924025462,admitted,12373131827,389420763
2934021998537672331,admitted,13673375350,757035043
14334736817860870816,early_drop,15401436555,2945401082
7288707563474517685,admitted,16269065117,511942034
242678309088164554,full,17626313498,700708824
11643393128411363039,full,18789669253,807887666
4597363874025009908,admitted,19173264572,844243319
15998078693348208393,full,20115627317,1196488648
8952049438961855262,full,20923366812,1332364831
1906020184575502131,early_drop,21002148194,1346210623
13306735003898700616,admitted,21069675093,831982699
6260705749512347485,forced_drop,21741122049,4294967296
17661420568835545970,forced_drop,21703081253,4294967296
10615391314449192839,forced_drop,21670474856,4294967296
3569362060062839708,forced_drop,21642526516,4294967296
14970076879386038193,admitted,21005004039,827671296
7924047624999685062,early_drop,21072122960,1032117735
878018370613331931,admitted,21129653463,835981257
,idle,44362987,
