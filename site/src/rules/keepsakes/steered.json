{"rumors":[{"bay":2,"floor":3,"line":[[390,-381],[375,-367],[340,-390]],"runs":[14000],"invitations":[{"bay":5,"floor":3,"runs_before":0},{"bay":5,"floor":5,"runs_before":0},{"bay":2,"floor":5,"runs_before":0}]},{"bay":0,"floor":1,"line":[[60,-157],[70,-145],[100,-172]],"runs":[22400],"invitations":[{"bay":6,"floor":3,"runs_before":0}]},{"bay":2,"floor":6,"line":[[360,-717],[380,-726],[368,-737],[364,-687]],"runs":[1399,1,1,2800,1500],"invitations":[{"bay":4,"floor":4,"runs_before":1},{"bay":3,"floor":3,"runs_before":2},{"bay":2,"floor":3,"runs_before":4}]},{"bay":5,"floor":2,"line":[[810,-269],[801,-255],[770,-269]],"runs":[700,2100,4000],"invitations":[{"bay":3,"floor":4,"runs_before":1},{"bay":5,"floor":4,"runs_before":3}]}]}
