{"name":"Mine","game":{"railway":{"plan":{"lines":[[6,{"id":6,"poses":[[19,0,0],[19.999926,0.012269862,0.02454034],[20.999252,0.048977498,0.04889143],[21.997389,0.110006616,0.07324271],[22.993742,0.19532123,0.0975942],[23.987722,0.304871,0.12194594],[24.97874,0.4385912,0.14629799],[25.969662,0.57303345,0.12340316],[26.963211,0.68643504,0.103888944],[27.958652,0.7817995,0.08713027],[28.955465,0.861583,0.07260652],[29.953272,0.92777747,0.059879314],[30.951838,0.9813081,0.04723315],[31.951,1.0222068,0.03458696],[32.9506,1.0504669,0.021940734],[33.950478,1.0660839,0.009294476],[34.950474,1.0690552,-0.0033518337],[35.949368,1.0220009,-0.09079155],[36.941185,0.89434433,-0.1652202],[37.921856,0.69868314,-0.22864312],[38.889328,0.4457105,-0.28286013],[39.842827,0.14431837,-0.32944456]],"goal":11,"is_siding":false,"side":1}]],"next_id":8},"stock":{"heap":267,"loads":[0,9,0,0,0,0],"shares":[[6,{"laid":21,"deck":3}],[7,{"laid":0,"deck":0}]]},"dispatcher":[{"held":[{"spot":{"line":0,"index":0},"block":{"line":0,"index":0}},{"spot":{"line":0,"index":1},"block":{"line":0,"index":1}},{"spot":{"line":0,"index":2},"block":{"line":0,"index":2}},{"spot":{"line":0,"index":3},"block":{"line":0,"index":3}},{"spot":{"line":0,"index":4},"block":{"line":0,"index":4}}],"place":{"kind":"yard","lengths":[{"spot":{"line":0,"index":0},"block":{"line":0,"index":0}},{"spot":{"line":0,"index":1},"block":{"line":0,"index":1}},{"spot":{"line":0,"index":2},"block":{"line":0,"index":2}},{"spot":{"line":0,"index":3},"block":{"line":0,"index":3}},{"spot":{"line":0,"index":4},"block":{"line":0,"index":4}}]},"rolled":0,"is_outbound":true},{"held":[{"spot":{"line":6,"index":20},"block":{"line":6,"index":20}},{"spot":{"line":6,"index":19},"block":{"line":6,"index":19}},{"spot":{"line":6,"index":18},"block":{"line":6,"index":18}},{"spot":{"line":6,"index":17},"block":{"line":6,"index":17}},{"spot":{"line":6,"index":16},"block":{"line":6,"index":16}}],"place":{"kind":"works","lengths":[{"spot":{"line":6,"index":20},"block":{"line":6,"index":20}},{"spot":{"line":6,"index":19},"block":{"line":6,"index":19}},{"spot":{"line":6,"index":18},"block":{"line":6,"index":18}},{"spot":{"line":6,"index":17},"block":{"line":6,"index":17}},{"spot":{"line":6,"index":16},"block":{"line":6,"index":16}}]},"rolled":0,"is_outbound":false},{"held":[{"spot":{"line":2,"index":0},"block":{"line":2,"index":0}},{"spot":{"line":2,"index":1},"block":{"line":2,"index":1}},{"spot":{"line":2,"index":2},"block":{"line":2,"index":2}},{"spot":{"line":2,"index":3},"block":{"line":2,"index":3}},{"spot":{"line":2,"index":4},"block":{"line":2,"index":4}}],"place":{"kind":"yard","lengths":[{"spot":{"line":2,"index":0},"block":{"line":2,"index":0}},{"spot":{"line":2,"index":1},"block":{"line":2,"index":1}},{"spot":{"line":2,"index":2},"block":{"line":2,"index":2}},{"spot":{"line":2,"index":3},"block":{"line":2,"index":3}},{"spot":{"line":2,"index":4},"block":{"line":2,"index":4}}]},"rolled":0,"is_outbound":true},{"held":[{"spot":{"line":3,"index":0},"block":{"line":3,"index":0}},{"spot":{"line":3,"index":1},"block":{"line":3,"index":1}},{"spot":{"line":3,"index":2},"block":{"line":3,"index":2}},{"spot":{"line":3,"index":3},"block":{"line":3,"index":3}},{"spot":{"line":3,"index":4},"block":{"line":3,"index":4}}],"place":{"kind":"yard","lengths":[{"spot":{"line":3,"index":0},"block":{"line":3,"index":0}},{"spot":{"line":3,"index":1},"block":{"line":3,"index":1}},{"spot":{"line":3,"index":2},"block":{"line":3,"index":2}},{"spot":{"line":3,"index":3},"block":{"line":3,"index":3}},{"spot":{"line":3,"index":4},"block":{"line":3,"index":4}}]},"rolled":0,"is_outbound":true},{"held":[{"spot":{"line":4,"index":2},"block":{"line":4,"index":2}},{"spot":{"line":4,"index":3},"block":{"line":4,"index":3}},{"spot":{"line":4,"index":4},"block":{"line":4,"index":4}},{"spot":{"line":4,"index":5},"block":{"line":0,"index":5}},{"spot":{"line":4,"index":6},"block":{"line":0,"index":6}},{"spot":{"line":4,"index":7},"block":{"line":0,"index":7}},{"spot":{"line":4,"index":8},"block":{"line":0,"index":8}},{"spot":{"line":4,"index":9},"block":{"line":0,"index":9}},{"spot":{"line":4,"index":10},"block":{"line":0,"index":10}},{"spot":{"line":4,"index":11},"block":{"line":0,"index":11}},{"spot":{"line":4,"index":12},"block":{"line":0,"index":12}},{"spot":{"line":4,"index":13},"block":{"line":0,"index":13}},{"spot":{"line":6,"index":0},"block":{"line":6,"index":0}},{"spot":{"line":6,"index":1},"block":{"line":6,"index":1}},{"spot":{"line":6,"index":2},"block":{"line":6,"index":2}},{"spot":{"line":6,"index":3},"block":{"line":6,"index":3}},{"spot":{"line":6,"index":4},"block":{"line":6,"index":4}},{"spot":{"line":6,"index":5},"block":{"line":6,"index":5}},{"spot":{"line":6,"index":6},"block":{"line":6,"index":6}},{"spot":{"line":6,"index":7},"block":{"line":6,"index":7}},{"spot":{"line":6,"index":8},"block":{"line":6,"index":8}},{"spot":{"line":6,"index":9},"block":{"line":6,"index":9}},{"spot":{"line":6,"index":10},"block":{"line":6,"index":10}},{"spot":{"line":6,"index":11},"block":{"line":6,"index":11}}],"place":{"kind":"works","lengths":[{"spot":{"line":6,"index":7},"block":{"line":6,"index":7}},{"spot":{"line":6,"index":8},"block":{"line":6,"index":8}},{"spot":{"line":6,"index":9},"block":{"line":6,"index":9}},{"spot":{"line":6,"index":10},"block":{"line":6,"index":10}},{"spot":{"line":6,"index":11},"block":{"line":6,"index":11}}]},"rolled":7729,"is_outbound":true},{"held":[{"spot":{"line":5,"index":0},"block":{"line":5,"index":0}},{"spot":{"line":5,"index":1},"block":{"line":5,"index":1}},{"spot":{"line":5,"index":2},"block":{"line":5,"index":2}},{"spot":{"line":5,"index":3},"block":{"line":5,"index":3}},{"spot":{"line":5,"index":4},"block":{"line":5,"index":4}}],"place":{"kind":"yard","lengths":[{"spot":{"line":5,"index":0},"block":{"line":5,"index":0}},{"spot":{"line":5,"index":1},"block":{"line":5,"index":1}},{"spot":{"line":5,"index":2},"block":{"line":5,"index":2}},{"spot":{"line":5,"index":3},"block":{"line":5,"index":3}},{"spot":{"line":5,"index":4},"block":{"line":5,"index":4}}]},"rolled":0,"is_outbound":true}],"works":{"machines":[[6,{"progress":0,"is_working":false,"idle_ticks":0}]],"scars":"CN1RQsT2t8CEela+f8xVQhGxvcBPFRq+IPpNQvFjsMBub4m+CN1RQsT2t8CEela+OydKQl3/psA9oae+IPpNQvFjsMBub4m+wWdGQmjRm8C90sW+OydKQl3/psA9oae+x79CQonWjsCz3OW+wWdGQmjRm8C90sW+qjU/Qv7cf8DGKgW/x79CQonWjsCz3OW+odI7QvXPXcCHEhq/qjU/Qv7cf8DGKgW/KH04QsNyOsDMqxG/odI7QvXPXcCHEhq/kxU1Qn/aGMAjRQm/KH04QsNyOsDMqxG/1JwxQtEg8r+G3gC/kxU1Qn/aGMAjRQm/3xMuQoE6tr/n7/C+1JwxQtEg8r+G3gC/rnsqQholfL/RIuC+3xMuQoE6tr/n7/C+P9UmQthwE7/IVc++rnsqQholfL/RIuC+pMcjQryyYj69QXi/P9UmQthwE7/IVc++NYkgQoD0fj/1rKi+pMcjQryyYj69QXi/5Y8cQkuspz8L05C+NYkgQoD0fj/1rKi+3oAYQiKiyT9sIWq+5Y8cQkuspz8L05C+WVsUQngb5D98Lym+3oAYQiKiyT9sIWq+th8QQqiK9T/s8Lm9WVsUQngb5D98Lym+YNALQtYJ/D9wqlu7th8QQqiK9T/s8Lm9AskHQmYOwj+5+hs/YNALQtYJ/D9wqlu7as0DQrN1hj8OvbM8AskHQmYOwj+5+hs/HSEjQpr1Sr5GUL2+P9UmQthwE7/IVc++Dl8fQjLIEz71rKi+HSEjQpr1Sr5GUL2+"},"trains":[{"stage":"resting","grain":0,"speed":0,"ticks":1828,"waited":0,"is_called_home":false},{"stage":"homeward","errand":{"salvage":7},"grain":0,"speed":0,"ticks":1458,"waited":1457,"is_called_home":false},{"stage":"resting","grain":0,"speed":0,"ticks":3147,"waited":0,"is_called_home":false},{"stage":"outbound","errand":{"salvage":6},"grain":0,"speed":0,"ticks":68,"waited":68,"is_called_home":false},{"stage":"finishing","errand":{"salvage":6},"grain":0,"speed":702,"ticks":43,"waited":0,"is_called_home":true},{"stage":"resting","grain":0,"speed":0,"ticks":77,"waited":0,"is_called_home":false}],"towns":[{"grain":9,"grain_sent":0,"sent_lately":0,"last_served":3470},{"grain":9,"grain_sent":0,"sent_lately":0},{"grain":9,"grain_sent":0,"sent_lately":0},{"grain":9,"grain_sent":0,"sent_lately":0},{"grain":9,"grain_sent":0,"sent_lately":0},{"grain":9,"grain_sent":0,"sent_lately":0},{"grain":9,"grain_sent":0,"sent_lately":0},{"grain":9,"grain_sent":0,"sent_lately":0},{"grain":9,"grain_sent":0,"sent_lately":0},{"grain":9,"grain_sent":0,"sent_lately":0}],"grain_shipped":0,"ticks":7198},"head_start":1080,"seconds":101.487,"pace":"fast","has_engineer":false,"last_lift":{"cut":{"line":6,"index":11},"before":{"lines":[[6,{"id":6,"poses":[[19,0,0],[19.999926,0.012269862,0.02454034],[20.999252,0.048977498,0.04889143],[21.997389,0.110006616,0.07324271],[22.993742,0.19532123,0.0975942],[23.987722,0.304871,0.12194594],[24.97874,0.4385912,0.14629799],[25.969662,0.57303345,0.12340316],[26.963211,0.68643504,0.103888944],[27.958652,0.7817995,0.08713027],[28.955465,0.861583,0.07260652],[29.953272,0.92777747,0.059879314],[30.951838,0.9813081,0.04723315],[31.951,1.0222068,0.03458696],[32.9506,1.0504669,0.021940734],[33.950478,1.0660839,0.009294476],[34.950474,1.0690552,-0.0033518337],[35.949368,1.0220009,-0.09079155],[36.941185,0.89434433,-0.1652202],[37.921856,0.69868314,-0.22864312],[38.889328,0.4457105,-0.28286013],[39.842827,0.14431837,-0.32944456],[40.782337,-0.19820252,-0.36975306],[41.70825,-0.5759406,-0.40495133],[42.62078,-0.9849411,-0.43776563],[43.519405,-1.4236604,-0.4705803],[44.403152,-1.8916265,-0.50339544],[45.27107,-2.388336,-0.5362112],[46.122223,-2.9132545,-0.56902766],[46.955692,-3.4658177,-0.6018452],[47.802406,-3.9978633,-0.5201839],[48.687283,-4.4636884,-0.44894943],[49.601322,-4.8693123,-0.38637343],[50.53831,-5.2186723,-0.32740203],[51.494263,-5.5122,-0.26842827],[52.46585,-5.7488728,-0.20945174],[53.449703,-5.9278646,-0.15047191],[54.442394,-6.0485497,-0.09148797],[55.44047,-6.110503,-0.032498576],[56.44046,-6.1154633,0.022578474],[57.439426,-6.069995,0.06838946],[58.435604,-5.9826345,0.10655454],[59.428112,-5.8604465,0.13843341],[60.416615,-5.709234,0.16515559],[61.401096,-5.533743,0.18765403],[62.38172,-5.3378425,0.20669729],[63.358738,-5.124683,0.22291856],[64.33243,-4.8968225,0.23684092],[65.30308,-4.656333,0.24889912],[66.27095,-4.4048824,0.2594585],[67.23613,-4.143292,0.26988086],[68.19853,-3.8716564,0.28030324],[69.15805,-3.5900054,0.29072568],[70.11458,-3.2983692,0.30114818],[71.068016,-2.9967797,0.31157064],[72.01826,-2.6852694,0.32199314],[72.9652,-2.3638725,0.3324154],[73.908745,-2.0326238,0.34283826],[74.85893,-1.7209419,0.2910868],[75.82702,-1.4703335,0.2155306],[76.81166,-1.2957671,0.13540009],[77.806816,-1.1974838,0.061484285],[78.806366,-1.167571,-0.0016496703],[79.805984,-1.1950707,-0.0533569],[80.80323,-1.2692478,-0.09513347],[81.796936,-1.3812712,-0.12938467],[82.78658,-1.5247852,-0.15863778],[83.77185,-1.6958014,-0.18508421],[84.752365,-1.8922379,-0.21036038],[85.72762,-2.1133194,-0.23548594],[86.69698,-2.3589742,-0.26090452],[87.65975,-2.6293125,-0.28658435],[88.61527,-2.9242246,-0.31214264],[89.563065,-3.2431164,-0.33697703],[90.50289,-3.584775,-0.36038503],[91.43485,-3.9473407,-0.3816541],[92.35942,-4.3283553,-0.4001324],[93.27746,-4.7248545,-0.41526783],[94.189384,-5.1352024,-0.43040353],[95.095,-5.559305,-0.44553888],[95.994095,-5.9970675,-0.46067765]],"goal":80,"is_siding":false,"side":1}],[7,{"id":7,"fork":{"line":6,"index":14},"poses":[[32.9506,1.0504669,0.021940734],[33.946297,1.5160644,0.6092945],[34.95349,1.9690502,-0.0033518337],[36.030968,1.918294,-0.09079155],[37.089207,1.7820883,-0.1652202],[38.125847,1.5752604,-0.22864312],[39.140522,1.3099455,-0.28286013],[40.13399,0.9959183,-0.32944456],[40.94496,0.22138494,-0.9697531],[41.70825,-0.5759406,-0.40495133]],"goal":9,"is_siding":true,"side":1}]],"next_id":8}},"ticks_owed":-0.3400000000000034}}