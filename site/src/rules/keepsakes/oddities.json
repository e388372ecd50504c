{"rumors":[{"bay":6,"floor":4,"line":[[970,-493],[1020,-490]],"runs":[14000]},{"bay":0,"floor":4,"line":[[70,-493],[67,-534],[69,-506.6]],"runs":[14000]},{"bay":3,"floor":6,"line":[[520,-717],[551,-718.02],[570,-717]],"runs":[14000]},{"bay":6,"floor":1,"line":[[970,-157],[973,-152],[978.1,-159]],"runs":[16800]},{"bay":1,"floor":6,"line":[[220,-717],[360,-747],[480,-627],[390,-557],[340,-797],[550,-707]],"runs":[16800]},{"bay":5,"floor":5,"line":[[805,-598],[824,-627],[813,-577],[828,-605],[830,-598],[794,-597],[790,-577],[843,-605],[806,-600],[804,-623],[835,-605],[824,-582],[825,-605],[815,-595],[845,-626],[804,-595],[799,-580],[849,-602],[814,-588],[790,-593],[839,-631],[800,-587],[827,-633],[809,-586],[791,-583],[845,-618],[820,-597],[836,-577],[846,-611],[835,-585],[848,-608],[815,-589],[841,-599],[818,-576],[798,-579],[813,-629],[792,-627],[821,-622],[806,-592],[817,-586]],"runs":[16800]},{"bay":2,"floor":6,"line":[[395,-716.52],[382.5,-717.47],[370,-716.61],[357.5,-717.11],[345,-717.19]],"runs":[14000]},{"bay":0,"floor":4,"line":[[69.83,-518.02],[69.79,-501.33],[68.72,-484.6],[69.61,-467.95]],"runs":[14000]},{"bay":0,"floor":3,"line":[[72.58,-405.91],[70.31,-389.33],[70.68,-372.63],[68.4,-356.05]],"runs":[16800]},{"bay":3,"floor":3,"line":[[500,-380],[-150,-960],[1199.9,109.9]],"runs":[]},{"bay":1,"floor":1,"line":[[220,-157],[229,-159],[237,-156.5],[246,-160],[254,-157.3],[261,-159.3],[270,-157]],"runs":[1399,1,1]},{"bay":4,"floor":2,"line":[[670,-269],[710,-268],[709,-279],[700,-280],[701,-248]],"runs":[]},{"bay":4,"floor":4,"line":[[670,-493],[650,-481],[623,-502]],"runs":[700,3500,1]}]}
