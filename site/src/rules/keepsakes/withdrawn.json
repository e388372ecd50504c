{"rumors":[{"bay":2,"floor":3,"line":[[358,-384],[358.9,-383.05888136519485],[359.8,-382.14093619457225],[360.7,-381.26876734471836],[361.6,-380.46385050727895],[362.5,-379.7460054061577],[363.4,-379.13290777013543],[364.3,-378.63965409776546],[365.2,-378.2783899314766],[366.1,-378.05801079401],[367,-377.98394315112637],[367.9,-378.05801079401],[368.8,-378.2783899314766],[369.7,-378.63965409776546],[370.6,-379.13290777013543],[371.5,-379.7460054061577],[372.4,-380.46385050727895],[373.3,-381.26876734471836],[374.2,-382.14093619457225],[375.1,-383.05888136519485],[376,-384],[376.9,-384.94111863480515],[377.8,-385.85906380542775],[378.7,-386.73123265528164],[379.6,-387.53614949272105],[380.5,-388.2539945938423],[381.4,-388.86709222986457],[382.3,-389.36034590223454],[383.2,-389.7216100685234],[384.1,-389.94198920599],[385,-390.01605684887363],[385.9,-389.94198920599],[386.8,-389.7216100685234],[387.7,-389.36034590223454],[388.6,-388.86709222986457],[389.5,-388.2539945938423],[390.4,-387.53614949272105],[391.3,-386.73123265528164],[392.2,-385.85906380542775],[393.1,-384.94111863480515],[394,-384],[394.9,-383.05888136519485],[395.8,-382.14093619457225],[396.7,-381.26876734471836],[397.6,-380.46385050727895],[398.5,-379.7460054061577],[399.4,-379.13290777013543],[400.3,-378.63965409776546],[401.2,-378.2783899314766],[402.1,-378.05801079401],[403,-377.98394315112637],[403.9,-378.05801079401],[404.8,-378.2783899314766],[405.7,-378.63965409776546],[406.6,-379.13290777013543],[407.5,-379.7460054061577],[408.4,-380.46385050727895],[409.3,-381.26876734471836],[410.2,-382.14093619457225],[411.1,-383.05888136519485],[412,-384]],"runs":[3000],"invitations":[{"bay":1,"floor":5,"runs_before":0},{"bay":4,"floor":5,"runs_before":0},{"bay":4,"floor":2,"runs_before":0},{"bay":3,"floor":1,"runs_before":0}],"withdrawals":[{"bay":4,"floor":5,"deeds_before":3},{"bay":1,"floor":5,"deeds_before":4}]},{"bay":2,"floor":3,"line":[[358,-369.389576224164],[360.8763831287942,-369.4696136543219],[363.7311125904445,-369.7088490379619],[366.5427719599158,-370.10466126215755],[369.2904166971156,-370.6527137253516],[371.9538036196586,-371.3470018500699],[374.51361269140904,-372.1799188703289],[376.95165869683944,-373.1423391729556],[379.25109048205746,-374.223718279715],[381.3965755795744,-375.4122083748203],[383.3744681940272,-376.694788112082],[385.1729587083686,-378.0574052795016],[386.782203072502,-379.4851307582469],[388.19443065675523,-380.96232208920196],[389.4040293885246,-382.4727948550227],[390.40760723931714,-384],[391.2040293885246,-385.5272051449773],[391.79443065675525,-387.03767791079804],[392.18220307250203,-388.5148692417531],[392.37295870836857,-389.9425947204984],[392.37446819402726,-391.305211887918],[392.19657557957436,-392.5877916251797],[391.8510904820575,-393.776281720285],[391.3516586968394,-394.8576608270444],[390.713612691409,-395.8200811296711],[389.9538036196586,-396.6529981499301],[389.0904166971156,-397.3472862746484],[388.1427719599158,-397.89533873784245],[387.13111259044456,-398.2911509620381],[386.0763831287942,-398.5303863456781],[385,-398.610423775836],[383.9236168712058,-398.5303863456781],[382.86888740955544,-398.2911509620381],[381.85722804008424,-397.89533873784245],[380.90958330288447,-397.3472862746484],[380.0461963803414,-396.6529981499301],[379.286387308591,-395.8200811296711],[378.6483413031606,-394.8576608270444],[378.1489095179425,-393.776281720285],[377.80342442042564,-392.5877916251797],[377.6255318059728,-391.305211887918],[377.62704129163143,-389.9425947204984],[377.81779692749797,-388.5148692417531],[378.2055693432448,-387.03767791079804],[378.7959706114754,-385.52720514497736],[379.59239276068286,-384],[380.5959706114754,-382.4727948550227],[381.80556934324477,-380.96232208920196],[383.217796927498,-379.4851307582469],[384.8270412916314,-378.0574052795016],[386.6255318059728,-376.694788112082],[388.60342442042565,-375.4122083748203],[390.74890951794254,-374.223718279715],[393.04834130316056,-373.1423391729556],[395.48638730859096,-372.1799188703289],[398.0461963803414,-371.3470018500699],[400.7095833028844,-370.6527137253516],[403.4572280400842,-370.10466126215755],[406.2688874095555,-369.7088490379619],[409.1236168712058,-369.4696136543219],[412,-369.389576224164]],"runs":[2000],"invitations":[{"bay":3,"floor":1,"runs_before":0},{"bay":6,"floor":4,"runs_before":0},{"bay":4,"floor":2,"runs_before":0}],"withdrawals":[{"bay":3,"floor":1,"deeds_before":3},{"bay":4,"floor":2,"deeds_before":4}]},{"bay":2,"floor":6,"line":[[394.73147535249717,-723.8044807057784],[395.10490289639694,-722.8147012964276],[395.28903559211136,-721.70250223613],[395.2540330087904,-720.5053714966695],[394.97759481440164,-719.2672034543868],[394.4462374053861,-718.0367791912239],[393.65626605245404,-716.8660052542511],[392.61439868407695,-715.8079712650455],[391.3380092642202,-714.9148944658062],[389.8549718614669,-714.2360246943789],[388.2031005152336,-713.8155861812988],[386.4291944098059,-713.6908328271096],[384.58771217859004,-713.8902912038255],[382.7391128872224,-714.4322604767134],[380.9479139070369,-715.3236308970542],[379.28052704201707,-716.559072694354],[377.8029435101651,-718.1206353978786],[376.578345360693,-719.9777842127651],[375.664725359127,-722.0878854942093],[375.1125991017148,-724.3971380783114],[374.96289202492403,-726.8419317439937],[375.24508004434205,-729.3505989145838],[375.9756558729641,-731.8455113746581],[377.1569838071541,-734.2454607719596],[378.77659419281,-736.4682504535283],[380.80695523815393,-738.4334171555344],[383.2057447369931,-740.0649945677021],[385.9166280787871,-741.2942270878291],[388.8705321640227,-742.0621413444371],[391.9873880567831,-742.3218853764394],[395.17829894231653,-742.0407506999823],[398.348074759203,-741.2018007474028],[401.39806126110545,-739.805040117876],[404.22917970706567,-737.868072428971],[406.745084298226,-735.4262099153894],[408.85533821618606,-732.5320148265725],[410.47850593237484,-729.25427061171],[411.54505951270755,-725.6763992899645],[412,-721.8943597015068],[411.80510157593716,-718.014078930726],[410.9406959375486,-714.1484855083039],[409.40692692083326,-710.414227486009],[407.2244205214031,-706.9281706379472],[404.43433266753715,-703.8037814406563],[401.0977558896615,-701.1475057678489],[397.29448583765156,-699.0552571422159],[393.1211688168777,-697.6091277570383],[388.68887151512865,-696.8744312637567],[384.12013324062247,-696.8971785795466],[379.5455786669177,-697.7020768747955],[375.1001846994887,-699.2911277359169],[370.91930811088366,-701.6428836472159],[367.1345905780539,-704.7124028704756],[363.8698643248804,-708.4319220740964],[361.2371844533056,-712.7122442881674],[359.33311307598944,-717.444817594515],[358.2353754970194,-722.5044580821574],[358,-727.7526496923871],[358.6590404895859,-733.0413343096034],[360.2189656035873,-738.2170884508099],[362.6597793864146,-743.1255687362433]],"runs":[1400],"invitations":[{"bay":2,"floor":3,"runs_before":0},{"bay":3,"floor":5,"runs_before":0},{"bay":3,"floor":6,"runs_before":0}],"withdrawals":[{"bay":2,"floor":3,"deeds_before":3}]},{"bay":1,"floor":4,"line":[[208,-487.4056330730377],[208.9,-489.2023450083051],[209.8,-490.9793717916236],[210.7,-492.7172439456884],[211.6,-494.3969209795063],[212.5,-496],[213.4,-497.5089173379549],[214.3,-498.9071409792553],[215.2,-500.17935169308987],[216.1,-501.3116108726507],[217,-502.29151324942603],[217.9,-503.10832280791817],[218.8,-503.7530904116758],[219.7,-504.21875185190606],[220.6,-504.5002052444236],[221.5,-504.5943669269623],[222.4,-504.5002052444236],[223.3,-504.21875185190606],[224.2,-503.7530904116758],[225.1,-503.10832280791817],[226,-502.29151324942603],[226.9,-501.3116108726507],[227.8,-500.1793516930899],[228.7,-498.9071409792553],[229.6,-497.508917337955],[230.5,-496],[231.4,-494.3969209795063],[232.3,-492.7172439456884],[233.2,-490.9793717916236],[234.1,-489.2023450083051],[235,-487.4056330730377],[235.9,-489.2023450083051],[236.8,-490.9793717916236],[237.70000000000002,-492.7172439456884],[238.6,-494.3969209795063],[239.5,-496],[240.4,-497.5089173379549],[241.3,-498.9071409792553],[242.2,-500.17935169308987],[243.1,-501.3116108726507],[244,-502.29151324942603],[244.9,-503.10832280791817],[245.8,-503.7530904116758],[246.7,-504.218751851906],[247.6,-504.5002052444236],[248.5,-504.5943669269623],[249.4,-504.5002052444236],[250.3,-504.218751851906],[251.2,-503.7530904116758],[252.1,-503.10832280791817],[253,-502.29151324942603],[253.9,-501.3116108726507],[254.8,-500.17935169308987],[255.7,-498.9071409792553],[256.6,-497.508917337955],[257.5,-496],[258.4,-494.3969209795063],[259.3,-492.7172439456884],[260.2,-490.9793717916236],[261.1,-489.2023450083051],[262,-487.4056330730377]],"runs":[2100,1400,700],"invitations":[{"bay":5,"floor":4,"runs_before":0},{"bay":3,"floor":1,"runs_before":2}],"withdrawals":[{"bay":5,"floor":4,"deeds_before":2},{"bay":3,"floor":1,"deeds_before":5}]},{"bay":5,"floor":2,"line":[[835,-247.16],[834.969163330861,-247.64340912031454],[834.7573387139146,-249.0677921876524],[834.2032705759382,-251.35754443375382],[833.1832144627074,-254.39291882305378],[831.625,-258.01885127825614],[829.5169801260697,-262.0562373864327],[826.910969933264,-266.31470200923656],[823.918867737057,-270.6057879423028],[820.7032705759382,-274.75547226012213],[817.4629855733651,-278.615],[814.4148397707064,-282.0691958524502],[811.7735550920489,-285.0416585801192],[809.7316463731096,-287.4965362704866],[808.4413001338002,-289.436895082128],[808,-290.9],[808.4413001338002,-291.9500945717409],[809.7316463731096,-292.6694728789586],[811.7735550920489,-293.14876261356727],[814.4148397707064,-293.4773726077322],[817.4629855733651,-293.735],[820.7032705759382,-293.9849489335644],[823.918867737057,-294.26980001345584],[826.910969933264,-294.60971003500475],[829.5169801260697,-295.00334141988077],[831.625,-295.43114872174385],[833.1832144627074,-295.8605127167638],[834.2032705759382,-296.2520343725597],[834.7573387139146,-296.5661986629025],[834.969163330861,-296.76960122581653],[835,-296.84],[835.030836669139,-296.76960122581653],[835.2426612860854,-296.5661986629025],[835.7967294240618,-296.2520343725597],[836.8167855372926,-295.8605127167638],[838.375,-295.43114872174385],[840.4830198739303,-295.00334141988077],[843.089030066736,-294.60971003500475],[846.081132262943,-294.26980001345584],[849.2967294240618,-293.9849489335644],[852.5370144266349,-293.735],[855.5851602292936,-293.4773726077322],[858.2264449079511,-293.14876261356727],[860.2683536268904,-292.6694728789586],[861.5586998661998,-291.9500945717409],[862,-290.9],[861.5586998661998,-289.436895082128],[860.2683536268904,-287.49653627048656],[858.2264449079511,-285.04165858011925],[855.5851602292936,-282.0691958524502],[852.5370144266349,-278.615],[849.2967294240618,-274.75547226012213],[846.081132262943,-270.6057879423028],[843.089030066736,-266.3147020092366],[840.4830198739303,-262.0562373864327],[838.375,-258.01885127825614],[836.8167855372926,-254.39291882305378],[835.7967294240618,-251.35754443375382],[835.2426612860854,-249.0677921876524],[835.030836669139,-247.64340912031454],[835,-247.16]],"runs":[2799,1,11200],"invitations":[{"bay":3,"floor":2,"runs_before":0},{"bay":3,"floor":4,"runs_before":0}],"withdrawals":[{"bay":3,"floor":2,"deeds_before":3},{"bay":3,"floor":4,"deeds_before":4}]},{"bay":0,"floor":1,"line":[[58,-160],[58.900000000000006,-159.05888136519482],[59.8,-158.14093619457225],[60.7,-157.26876734471833],[61.60000000000001,-156.46385050727895],[62.5,-155.74600540615768],[63.400000000000006,-155.13290777013543],[64.30000000000001,-154.63965409776546],[65.2,-154.27838993147662],[66.1,-154.05801079401],[67,-153.98394315112637],[67.9,-154.05801079401],[68.8,-154.27838993147662],[69.7,-154.63965409776546],[70.6,-155.13290777013543],[71.5,-155.74600540615768],[72.4,-156.46385050727895],[73.3,-157.26876734471833],[74.2,-158.14093619457225],[75.1,-159.05888136519482],[76,-160],[76.9,-160.94111863480518],[77.8,-161.85906380542775],[78.7,-162.73123265528167],[79.6,-163.53614949272105],[80.5,-164.25399459384232],[81.4,-164.86709222986457],[82.3,-165.36034590223454],[83.2,-165.72161006852338],[84.1,-165.94198920599],[85,-166.01605684887363],[85.9,-165.94198920599],[86.8,-165.72161006852338],[87.7,-165.36034590223454],[88.6,-164.86709222986457],[89.5,-164.25399459384232],[90.4,-163.53614949272105],[91.3,-162.73123265528167],[92.2,-161.85906380542775],[93.1,-160.94111863480518],[94,-160],[94.9,-159.05888136519482],[95.8,-158.14093619457225],[96.69999999999999,-157.26876734471833],[97.6,-156.46385050727895],[98.5,-155.74600540615768],[99.4,-155.13290777013543],[100.3,-154.63965409776546],[101.2,-154.27838993147662],[102.1,-154.05801079401],[103,-153.98394315112637],[103.9,-154.05801079401],[104.80000000000001,-154.27838993147662],[105.69999999999999,-154.63965409776546],[106.6,-155.13290777013543],[107.5,-155.74600540615768],[108.4,-156.46385050727895],[109.3,-157.26876734471833],[110.19999999999999,-158.14093619457225],[111.1,-159.05888136519482],[112,-160]],"runs":[1500],"invitations":[{"bay":6,"floor":3,"runs_before":0},{"bay":6,"floor":3,"runs_before":0},{"bay":2,"floor":2,"runs_before":1}],"withdrawals":[{"bay":6,"floor":3,"deeds_before":1},{"bay":6,"floor":3,"deeds_before":4},{"bay":2,"floor":2,"deeds_before":4}]}]}
