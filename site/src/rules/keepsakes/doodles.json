{"rumors":[{"bay":0,"floor":1,"line":[[58,-160],[58.900000000000006,-159.05888136519482],[59.8,-158.14093619457225],[60.7,-157.26876734471833],[61.60000000000001,-156.46385050727895],[62.5,-155.74600540615768],[63.400000000000006,-155.13290777013543],[64.30000000000001,-154.63965409776546],[65.2,-154.27838993147662],[66.1,-154.05801079401],[67,-153.98394315112637],[67.9,-154.05801079401],[68.8,-154.27838993147662],[69.7,-154.63965409776546],[70.6,-155.13290777013543],[71.5,-155.74600540615768],[72.4,-156.46385050727895],[73.3,-157.26876734471833],[74.2,-158.14093619457225],[75.1,-159.05888136519482],[76,-160],[76.9,-160.94111863480518],[77.8,-161.85906380542775],[78.7,-162.73123265528167],[79.6,-163.53614949272105],[80.5,-164.25399459384232],[81.4,-164.86709222986457],[82.3,-165.36034590223454],[83.2,-165.72161006852338],[84.1,-165.94198920599],[85,-166.01605684887363],[85.9,-165.94198920599],[86.8,-165.72161006852338],[87.7,-165.36034590223454],[88.6,-164.86709222986457],[89.5,-164.25399459384232],[90.4,-163.53614949272105],[91.3,-162.73123265528167],[92.2,-161.85906380542775],[93.1,-160.94111863480518],[94,-160],[94.9,-159.05888136519482],[95.8,-158.14093619457225],[96.69999999999999,-157.26876734471833],[97.6,-156.46385050727895],[98.5,-155.74600540615768],[99.4,-155.13290777013543],[100.3,-154.63965409776546],[101.2,-154.27838993147662],[102.1,-154.05801079401],[103,-153.98394315112637],[103.9,-154.05801079401],[104.80000000000001,-154.27838993147662],[105.69999999999999,-154.63965409776546],[106.6,-155.13290777013543],[107.5,-155.74600540615768],[108.4,-156.46385050727895],[109.3,-157.26876734471833],[110.19999999999999,-158.14093619457225],[111.1,-159.05888136519482],[112,-160]],"runs":[2000,12000]},{"bay":0,"floor":2,"line":[[58,-257.389576224164],[60.87638312879419,-257.4696136543219],[63.73111259044454,-257.7088490379619],[66.5427719599158,-258.10466126215755],[69.29041669711556,-258.6527137253516],[71.95380361965859,-259.3470018500699],[74.51361269140904,-260.1799188703289],[76.95165869683944,-261.1423391729556],[79.25109048205748,-262.223718279715],[81.39657557957437,-263.4122083748203],[83.37446819402723,-264.694788112082],[85.17295870836855,-266.0574052795016],[86.78220307250201,-267.4851307582469],[88.19443065675523,-268.96232208920196],[89.4040293885246,-270.4727948550227],[90.40760723931717,-272],[91.2040293885246,-273.5272051449773],[91.79443065675522,-275.03767791079804],[92.18220307250202,-276.5148692417531],[92.37295870836856,-277.9425947204984],[92.37446819402723,-279.305211887918],[92.19657557957439,-280.5877916251797],[91.85109048205749,-281.776281720285],[91.35165869683944,-282.8576608270444],[90.71361269140904,-283.8200811296711],[89.95380361965859,-284.6529981499301],[89.09041669711557,-285.3472862746484],[88.14277195991579,-285.89533873784245],[87.13111259044454,-286.2911509620381],[86.07638312879419,-286.5303863456781],[85.00000000000001,-286.610423775836],[83.92361687120582,-286.5303863456781],[82.86888740955547,-286.2911509620381],[81.85722804008421,-285.89533873784245],[80.90958330288444,-285.3472862746484],[80.04619638034141,-284.6529981499301],[79.28638730859097,-283.8200811296711],[78.64834130316056,-282.8576608270444],[78.14890951794253,-281.776281720285],[77.80342442042563,-280.5877916251797],[77.62553180597278,-279.305211887918],[77.62704129163144,-277.9425947204984],[77.817796927498,-276.5148692417531],[78.20556934324478,-275.03767791079804],[78.7959706114754,-273.52720514497736],[79.59239276068284,-272],[80.59597061147541,-270.4727948550227],[81.80556934324478,-268.96232208920196],[83.21779692749799,-267.4851307582469],[84.82704129163145,-266.0574052795016],[86.62553180597278,-264.694788112082],[88.60342442042563,-263.4122083748203],[90.74890951794254,-262.223718279715],[93.04834130316056,-261.1423391729556],[95.48638730859096,-260.1799188703289],[98.04619638034141,-259.3470018500699],[100.70958330288445,-258.6527137253516],[103.4572280400842,-258.10466126215755],[106.26888740955546,-257.7088490379619],[109.1236168712058,-257.4696136543219],[112,-257.389576224164]],"runs":[4000,10000]},{"bay":0,"floor":3,"line":[[94.73147535249716,-387.80448070577836],[95.10490289639695,-386.8147012964276],[95.28903559211135,-385.7025022361301],[95.25403300879037,-384.50537149666945],[94.97759481440164,-383.2672034543869],[94.44623740538613,-382.0367791912239],[93.65626605245404,-380.86600525425115],[92.61439868407696,-379.8079712650455],[91.33800926422022,-378.91489446580624],[89.85497186146691,-378.2360246943789],[88.2031005152336,-377.81558618129884],[86.42919440980589,-377.6908328271096],[84.58771217859007,-377.8902912038256],[82.7391128872224,-378.4322604767134],[80.94791390703688,-379.32363089705416],[79.28052704201704,-380.55907269435403],[77.80294351016511,-382.1206353978786],[76.578345360693,-383.97778421276513],[75.66472535912699,-386.08788549420933],[75.1125991017148,-388.39713807831146],[74.96289202492403,-390.8419317439937],[75.24508004434205,-393.3505989145838],[75.97565587296411,-395.84551137465814],[77.15698380715415,-398.24546077195964],[78.77659419281002,-400.46825045352836],[80.80695523815395,-402.4334171555344],[83.2057447369931,-404.0649945677022],[85.91662807878708,-405.2942270878291],[88.87053216402269,-406.0621413444371],[91.98738805678312,-406.32188537643935],[95.17829894231653,-406.0407506999823],[98.34807475920294,-405.2018007474028],[101.39806126110543,-403.80504011787605],[104.22917970706565,-401.868072428971],[106.745084298226,-399.42620991538945],[108.85533821618607,-396.53201482657255],[110.47850593237486,-393.25427061171007],[111.54505951270757,-389.67639928996454],[112,-385.89435970150674],[111.80510157593713,-382.01407893072593],[110.94069593754855,-378.14848550830396],[109.40692692083323,-374.41422748600905],[107.22442052140306,-370.9281706379472],[104.43433266753716,-367.8037814406563],[101.0977558896615,-365.14750576784894],[97.29448583765154,-363.05525714221585],[93.1211688168777,-361.6091277570384],[88.68887151512865,-360.8744312637567],[84.12013324062245,-360.8971785795465],[79.54557866691773,-361.7020768747954],[75.10018469948866,-363.2911277359169],[70.91930811088366,-365.64288364721585],[67.13459057805392,-368.71240287047556],[63.869864324880396,-372.4319220740964],[61.23718445330559,-376.7122442881675],[59.33311307598944,-381.444817594515],[58.235375497019405,-386.50445808215744],[58,-391.75264969238714],[58.659040489585905,-397.04133430960337],[60.21896560358735,-402.2170884508099],[62.65977938641457,-407.1255687362433]],"runs":[6000,8000]},{"bay":0,"floor":4,"line":[[58,-487.4056330730377],[58.900000000000006,-489.2023450083051],[59.8,-490.9793717916236],[60.7,-492.7172439456884],[61.60000000000001,-494.3969209795063],[62.5,-496],[63.400000000000006,-497.5089173379549],[64.30000000000001,-498.9071409792553],[65.2,-500.17935169308987],[66.1,-501.3116108726507],[67,-502.29151324942603],[67.9,-503.10832280791817],[68.8,-503.7530904116758],[69.7,-504.21875185190606],[70.6,-504.5002052444236],[71.5,-504.5943669269623],[72.4,-504.5002052444236],[73.3,-504.21875185190606],[74.2,-503.7530904116758],[75.1,-503.10832280791817],[76,-502.29151324942603],[76.9,-501.3116108726507],[77.8,-500.1793516930899],[78.7,-498.9071409792553],[79.6,-497.508917337955],[80.5,-496],[81.4,-494.3969209795063],[82.3,-492.7172439456884],[83.2,-490.9793717916236],[84.1,-489.2023450083051],[85,-487.4056330730377],[85.9,-489.2023450083051],[86.8,-490.9793717916236],[87.7,-492.7172439456884],[88.6,-494.3969209795063],[89.5,-496],[90.4,-497.5089173379549],[91.3,-498.9071409792553],[92.2,-500.17935169308987],[93.1,-501.3116108726507],[94,-502.29151324942603],[94.9,-503.10832280791817],[95.8,-503.7530904116758],[96.69999999999999,-504.218751851906],[97.6,-504.5002052444236],[98.5,-504.5943669269623],[99.4,-504.5002052444236],[100.3,-504.218751851906],[101.2,-503.7530904116758],[102.1,-503.10832280791817],[103,-502.29151324942603],[103.9,-501.3116108726507],[104.80000000000001,-500.17935169308987],[105.69999999999999,-498.9071409792553],[106.6,-497.508917337955],[107.5,-496],[108.4,-494.3969209795063],[109.3,-492.7172439456884],[110.19999999999999,-490.9793717916236],[111.1,-489.2023450083051],[112,-487.4056330730377]],"runs":[8000,8800]},{"bay":1,"floor":5,"line":[[235,-583.16],[234.9691633308609,-583.6434091203146],[234.75733871391458,-585.0677921876523],[234.2032705759382,-587.3575444337538],[233.18321446270733,-590.3929188230538],[231.625,-594.0188512782561],[229.5169801260697,-598.0562373864327],[226.91096993326403,-602.3147020092366],[223.91886773705696,-606.6057879423029],[220.7032705759382,-610.7554722601221],[217.46298557336513,-614.615],[214.41483977070644,-618.0691958524502],[211.77355509204895,-621.0416585801192],[209.73164637310953,-623.4965362704866],[208.44130013380018,-625.436895082128],[208,-626.9],[208.44130013380018,-627.9500945717409],[209.73164637310953,-628.6694728789586],[211.77355509204895,-629.1487626135673],[214.41483977070644,-629.4773726077321],[217.4629855733651,-629.735],[220.7032705759382,-629.9849489335644],[223.91886773705696,-630.2698000134558],[226.91096993326403,-630.6097100350048],[229.5169801260697,-631.0033414198808],[231.625,-631.4311487217439],[233.18321446270733,-631.8605127167638],[234.2032705759382,-632.2520343725597],[234.75733871391458,-632.5661986629025],[234.9691633308609,-632.7696012258166],[235,-632.84],[235.0308366691391,-632.7696012258166],[235.24266128608542,-632.5661986629025],[235.7967294240618,-632.2520343725597],[236.81678553729267,-631.8605127167638],[238.375,-631.4311487217439],[240.4830198739303,-631.0033414198808],[243.08903006673597,-630.6097100350048],[246.08113226294304,-630.2698000134558],[249.2967294240618,-629.9849489335644],[252.53701442663487,-629.735],[255.58516022929356,-629.4773726077321],[258.2264449079511,-629.1487626135673],[260.2683536268905,-628.6694728789586],[261.55869986619985,-627.9500945717409],[262,-626.9],[261.55869986619985,-625.436895082128],[260.2683536268905,-623.4965362704866],[258.2264449079511,-621.0416585801192],[255.58516022929356,-618.0691958524502],[252.53701442663487,-614.615],[249.2967294240618,-610.7554722601221],[246.08113226294304,-606.6057879423028],[243.089030066736,-602.3147020092366],[240.4830198739303,-598.0562373864327],[238.375,-594.0188512782562],[236.81678553729267,-590.3929188230538],[235.7967294240618,-587.3575444337538],[235.24266128608542,-585.0677921876523],[235.0308366691391,-583.6434091203146],[235,-583.16]],"runs":[10000,6800]}]}
