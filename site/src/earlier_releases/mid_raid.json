{"colony":{"seed":12,"now":9599,"pebbles":{"all":[{"history":[{"place":"pool","since":0},{"place":"bucket","since":0}]},{"history":[{"place":"pool","since":0},{"place":"bucket","since":0}]},{"history":[{"place":"pool","since":0},{"place":"bucket","since":0}]},{"history":[{"place":"pool","since":0},{"place":"bucket","since":0}]},{"history":[{"place":"pool","since":0},{"place":"bucket","since":0}]},{"history":[{"place":"pool","since":0},{"place":"bucket","since":0}]},{"history":[{"place":"pool","since":0},{"place":"bucket","since":0}]},{"history":[{"place":"pool","since":0},{"place":"bucket","since":0}]},{"history":[{"place":"pool","since":0},{"place":"bucket","since":0}]},{"history":[{"place":"pool","since":0},{"place":"bucket","since":0}]},{"history":[{"place":"pool","since":0},{"place":{"shore":{"x":155,"y":600}},"since":0},{"place":{"beak":"mabel"},"since":0},{"place":{"nest":"turnstile"},"since":0}]},{"history":[{"place":"pool","since":0},{"place":{"shore":{"x":155,"y":600}},"since":0},{"place":{"beak":"otto"},"since":0},{"place":{"nest":"turnstile"},"since":0}]},{"history":[{"place":"pool","since":0},{"place":{"shore":{"x":155,"y":600}},"since":0},{"place":{"beak":"mabel"},"since":0},{"place":{"nest":"turnstile"},"since":0}]},{"history":[{"place":"pool","since":0},{"place":{"shore":{"x":155,"y":600}},"since":0},{"place":{"beak":"otto"},"since":0},{"place":{"nest":"turnstile"},"since":0}]},{"history":[{"place":"pool","since":0},{"place":{"shore":{"x":155,"y":600}},"since":0},{"place":{"beak":"mabel"},"since":0},{"place":{"nest":"turnstile"},"since":0}]},{"history":[{"place":"pool","since":0},{"place":{"shore":{"x":330,"y":500}},"since":0},{"place":{"beak":"juno"},"since":0},{"place":{"nest":"front_seat"},"since":0}]},{"history":[{"place":"pool","since":0},{"place":{"shore":{"x":330,"y":500}},"since":0},{"place":{"beak":"pip"},"since":0},{"place":{"nest":"front_seat"},"since":0}]},{"history":[{"place":"pool","since":0},{"place":{"shore":{"x":330,"y":500}},"since":0},{"place":{"beak":"juno"},"since":0},{"place":{"nest":"front_seat"},"since":0}]},{"history":[{"place":"pool","since":0},{"place":{"shore":{"x":330,"y":500}},"since":0},{"place":{"beak":"pip"},"since":0},{"place":{"nest":"front_seat"},"since":0}]},{"history":[{"place":"pool","since":0},{"place":{"shore":{"x":330,"y":500}},"since":0},{"place":{"beak":"juno"},"since":0},{"place":{"nest":"front_seat"},"since":0}]},{"history":[{"place":"pool","since":0},{"place":{"shore":{"x":510,"y":660}},"since":0},{"place":{"beak":"duchess"},"since":0},{"place":{"nest":"gift_shop"},"since":0}]},{"history":[{"place":"pool","since":0},{"place":{"shore":{"x":510,"y":660}},"since":0},{"place":{"beak":"monty"},"since":0},{"place":{"nest":"gift_shop"},"since":0}]},{"history":[{"place":"pool","since":0},{"place":{"shore":{"x":510,"y":660}},"since":0},{"place":{"beak":"duchess"},"since":0},{"place":{"nest":"gift_shop"},"since":0},{"place":{"beak":"bea"},"since":7009},{"place":{"nest":"splash_zone"},"since":7120}]},{"history":[{"place":"pool","since":0},{"place":{"shore":{"x":510,"y":660}},"since":0},{"place":{"beak":"monty"},"since":0},{"place":{"nest":"gift_shop"},"since":0},{"place":{"beak":"juno"},"since":837},{"place":{"nest":"front_seat"},"since":937}]},{"history":[{"place":"pool","since":0},{"place":{"shore":{"x":510,"y":660}},"since":0},{"place":{"beak":"duchess"},"since":0},{"place":{"nest":"gift_shop"},"since":0},{"place":{"beak":"juno"},"since":314},{"place":{"nest":"front_seat"},"since":414}]},{"history":[{"place":"pool","since":0},{"place":{"shore":{"x":690,"y":480}},"since":0},{"place":{"beak":"bea"},"since":0},{"place":{"nest":"splash_zone"},"since":0}]},{"history":[{"place":"pool","since":0},{"place":{"shore":{"x":690,"y":480}},"since":0},{"place":{"beak":"squid"},"since":0},{"place":{"nest":"splash_zone"},"since":0}]},{"history":[{"place":"pool","since":0},{"place":{"shore":{"x":690,"y":480}},"since":0},{"place":{"beak":"bea"},"since":0},{"place":{"nest":"splash_zone"},"since":0}]},{"history":[{"place":"pool","since":0},{"place":{"shore":{"x":690,"y":480}},"since":0},{"place":{"beak":"squid"},"since":0},{"place":{"nest":"splash_zone"},"since":0}]},{"history":[{"place":"pool","since":0},{"place":{"shore":{"x":690,"y":480}},"since":0},{"place":{"beak":"bea"},"since":0},{"place":{"nest":"splash_zone"},"since":0}]},{"history":[{"place":"pool","since":0},{"place":{"shore":{"x":870,"y":630}},"since":0},{"place":{"beak":"flash"},"since":0},{"place":{"nest":"photo_spot"},"since":0}]},{"history":[{"place":"pool","since":0},{"place":{"shore":{"x":870,"y":630}},"since":0},{"place":{"beak":"greta"},"since":0},{"place":{"nest":"photo_spot"},"since":0}]},{"history":[{"place":"pool","since":0},{"place":{"shore":{"x":870,"y":630}},"since":0},{"place":{"beak":"flash"},"since":0},{"place":{"nest":"photo_spot"},"since":0}]},{"history":[{"place":"pool","since":0},{"place":{"shore":{"x":870,"y":630}},"since":0},{"place":{"beak":"greta"},"since":0},{"place":{"nest":"photo_spot"},"since":0}]},{"history":[{"place":"pool","since":0},{"place":{"shore":{"x":870,"y":630}},"since":0},{"place":{"beak":"flash"},"since":0},{"place":{"nest":"photo_spot"},"since":0},{"place":{"beak":"wren"},"since":477},{"place":{"shore":{"x":968.2778183156156,"y":554.453177668036}},"since":530},{"place":{"beak":"squid"},"since":3049},{"place":{"nest":"splash_zone"},"since":3222},{"place":{"shore":{"x":600,"y":445.3421344337517}},"since":3360},{"place":{"beak":"juno"},"since":5046},{"place":{"nest":"front_seat"},"since":5210},{"place":{"beak":"monty"},"since":5414},{"place":{"nest":"gift_shop"},"since":5507},{"place":{"beak":"pip"},"since":6427},{"place":{"nest":"front_seat"},"since":6527},{"place":{"shore":{"x":420,"y":446.54345237263345}},"since":8160}]},{"history":[{"place":"pool","since":0},{"place":{"shore":{"x":1045,"y":540}},"since":0},{"place":{"beak":"wren"},"since":0},{"place":{"nest":"lifebuoy"},"since":0}]},{"history":[{"place":"pool","since":0},{"place":{"shore":{"x":1045,"y":540}},"since":0},{"place":{"beak":"bobbin"},"since":0},{"place":{"nest":"lifebuoy"},"since":0}]},{"history":[{"place":"pool","since":0},{"place":{"shore":{"x":1045,"y":540}},"since":0},{"place":{"beak":"wren"},"since":0},{"place":{"nest":"lifebuoy"},"since":0},{"place":{"beak":"juno"},"since":2162},{"place":{"nest":"front_seat"},"since":2496},{"place":{"shore":{"x":240,"y":456.55355054607884}},"since":3360},{"place":{"beak":"pip"},"since":6875},{"place":{"nest":"front_seat"},"since":6916},{"place":{"beak":"bea"},"since":7436},{"place":{"nest":"splash_zone"},"since":7561},{"place":{"shore":{"x":600,"y":400.1959806287573}},"since":8160}]},{"history":[{"place":"pool","since":0},{"place":{"shore":{"x":1045,"y":540}},"since":0},{"place":{"beak":"bobbin"},"since":0},{"place":{"nest":"lifebuoy"},"since":0},{"place":{"shore":{"x":1135,"y":486.461956298607}},"since":2160},{"place":{"beak":"squid"},"since":2519},{"place":{"nest":"splash_zone"},"since":2816},{"place":{"beak":"bobbin"},"since":3070},{"place":{"nest":"lifebuoy"},"since":3195},{"place":{"shore":{"x":1135,"y":471.1334820418752}},"since":3360},{"place":{"beak":"bea"},"since":3943},{"place":{"nest":"splash_zone"},"since":4240},{"place":{"beak":"bobbin"},"since":5874},{"place":{"nest":"lifebuoy"},"since":5999},{"place":{"beak":"greta"},"since":9524},{"place":{"nest":"photo_spot"},"since":9576}]},{"history":[{"place":"pool","since":0},{"place":{"shore":{"x":1045,"y":540}},"since":0},{"place":{"beak":"wren"},"since":0},{"place":{"nest":"lifebuoy"},"since":0},{"place":{"beak":"greta"},"since":1183},{"place":{"nest":"photo_spot"},"since":1235},{"place":{"beak":"bea"},"since":4592},{"place":{"nest":"splash_zone"},"since":4686},{"place":{"beak":"bobbin"},"since":5432},{"place":{"nest":"lifebuoy"},"since":5557},{"place":{"beak":"squid"},"since":5632},{"place":{"nest":"splash_zone"},"since":5759},{"place":{"shore":{"x":780,"y":444.2892920958072}},"since":5760},{"place":{"beak":"squid"},"since":5854},{"place":{"nest":"splash_zone"},"since":5889},{"place":{"shore":{"x":600,"y":439.59750337008654}},"since":6960},{"place":{"beak":"flash"},"since":7571},{"place":{"nest":"photo_spot"},"since":7802}]},{"history":[{"place":"pool","since":0},{"place":{"shore":{"x":146.10909659356471,"y":474.83632439891585}},"since":0},{"place":{"beak":"otto"},"since":2962},{"place":{"nest":"turnstile"},"since":3078}]},{"history":[{"place":"pool","since":0},{"place":{"shore":{"x":690.2524673074336,"y":606.6693759062719}},"since":0},{"place":{"beak":"bea"},"since":167},{"place":{"nest":"splash_zone"},"since":282}]},{"history":[{"place":"pool","since":0},{"place":{"shore":{"x":575.5116908252728,"y":375}},"since":0},{"place":{"beak":"monty"},"since":1184},{"place":{"nest":"gift_shop"},"since":1416},{"place":{"beak":"greta"},"since":1908},{"place":{"nest":"photo_spot"},"since":2034},{"place":{"beak":"bobbin"},"since":2694},{"place":{"nest":"lifebuoy"},"since":2753}]},{"history":[{"place":"pool","since":0},{"place":{"shore":{"x":920.7861812774607,"y":396.8558511410901}},"since":0},{"place":{"beak":"bea"},"since":1275},{"place":{"nest":"splash_zone"},"since":1419}]},{"history":[{"place":"pool","since":0},{"place":{"shore":{"x":1028.7415149905332,"y":685.7134440563125}},"since":0},{"place":{"beak":"bobbin"},"since":8565},{"place":{"nest":"lifebuoy"},"since":8688},{"place":{"beak":"greta"},"since":9162},{"place":{"nest":"photo_spot"},"since":9278},{"place":{"shore":{"x":960,"y":575.9286856558778}},"since":9360}]},{"history":[{"place":"pool","since":0},{"place":{"shore":{"x":30,"y":453.6804897331596}},"since":0}]},{"history":[{"place":"pool","since":0},{"place":{"shore":{"x":1156.1438909200117,"y":625.9620492592225}},"since":0},{"place":{"beak":"wren"},"since":4274},{"place":{"nest":"lifebuoy"},"since":4346},{"place":{"shore":{"x":955,"y":471.09482872266835}},"since":5760},{"place":{"beak":"wren"},"since":6817},{"place":{"nest":"lifebuoy"},"since":6877},{"place":{"beak":"juno"},"since":7960},{"place":{"nest":"front_seat"},"since":8294},{"place":{"beak":"monty"},"since":8518},{"place":{"nest":"gift_shop"},"since":8611},{"place":{"shore":{"x":600,"y":603.8401692843444}},"since":9360}]},{"history":[{"place":"pool","since":0},{"place":{"shore":{"x":44.349101343934414,"y":431.0976929206812}},"since":0},{"place":{"beak":"duchess"},"since":3419},{"place":{"nest":"gift_shop"},"since":3784},{"place":{"beak":"greta"},"since":6507},{"place":{"nest":"photo_spot"},"since":6633},{"place":{"beak":"wren"},"since":7132},{"place":{"shore":{"x":968.2778183156156,"y":554.453177668036}},"since":7185},{"place":{"beak":"flash"},"since":8020},{"place":{"nest":"photo_spot"},"since":8087}]},{"history":[{"place":"pool","since":0},{"place":{"shore":{"x":929.8680881175138,"y":469.5850403240252}},"since":0},{"place":{"beak":"bea"},"since":476},{"place":{"nest":"splash_zone"},"since":610}]},{"history":[{"place":"pool","since":0},{"place":{"shore":{"x":231.9503103648254,"y":375}},"since":0},{"place":{"beak":"mabel"},"since":1763},{"place":{"nest":"turnstile"},"since":1947}]},{"history":[{"place":"pool","since":0},{"place":{"shore":{"x":921.9093166682786,"y":445.4337242930227}},"since":960},{"place":{"beak":"bea"},"since":1610},{"place":{"nest":"splash_zone"},"since":1741},{"place":{"beak":"otto"},"since":3671},{"place":{"nest":"turnstile"},"since":3908},{"place":{"beak":"pip"},"since":4084},{"place":{"nest":"front_seat"},"since":4149},{"place":{"shore":{"x":420,"y":455.8744005939034}},"since":5760},{"place":{"beak":"pip"},"since":6628},{"place":{"nest":"front_seat"},"since":6669},{"place":{"beak":"mabel"},"since":7776},{"place":{"nest":"turnstile"},"since":7834}]},{"history":[{"place":"pool","since":0},{"place":{"shore":{"x":229.33900817410077,"y":427.8566144719504}},"since":960},{"place":{"beak":"otto"},"since":8651},{"place":{"nest":"turnstile"},"since":8792}]},{"history":[{"place":"pool","since":0},{"place":"bucket","since":960}]},{"history":[{"place":"pool","since":0},{"place":"bucket","since":960}]},{"history":[{"place":"pool","since":0},{"place":"bucket","since":960}]},{"history":[{"place":"pool","since":0},{"place":{"shore":{"x":929.1777681504833,"y":521.1775366928363}},"since":2160},{"place":{"beak":"bobbin"},"since":2400},{"place":{"nest":"lifebuoy"},"since":2439}]},{"history":[{"place":"pool","since":0},{"place":{"shore":{"x":1170,"y":580.6656174498839}},"since":2160},{"place":{"beak":"wren"},"since":4091},{"place":{"nest":"lifebuoy"},"since":4142}]},{"history":[{"place":"pool","since":0},{"place":"bucket","since":2160}]},{"history":[{"place":"pool","since":0},{"place":"bucket","since":2160}]},{"history":[{"place":"pool","since":0},{"place":"bucket","since":2160}]},{"history":[{"place":"pool","since":0},{"place":{"shore":{"x":271.7380981854405,"y":379.58274273023477}},"since":3360},{"place":{"beak":"mabel"},"since":4760},{"place":{"nest":"turnstile"},"since":4943}]},{"history":[{"place":"pool","since":0},{"place":{"shore":{"x":994.6330839395196,"y":672.9531054695167}},"since":3360},{"place":{"beak":"bobbin"},"since":8277},{"place":{"nest":"lifebuoy"},"since":8382},{"place":{"shore":{"x":955,"y":469.41578341194975}},"since":9360}]},{"history":[{"place":"pool","since":0},{"place":"bucket","since":3360}]},{"history":[{"place":"pool","since":0},{"place":"bucket","since":3360}]},{"history":[{"place":"pool","since":0},{"place":"bucket","since":3360}]},{"history":[{"place":"pool","since":0},{"place":{"shore":{"x":750.7389663739352,"y":608.3867768550326}},"since":4560},{"place":{"beak":"flash"},"since":4783},{"place":{"nest":"photo_spot"},"since":4825}]},{"history":[{"place":"pool","since":0},{"place":{"shore":{"x":908.4884992844391,"y":486.0892367889385}},"since":4560},{"place":{"beak":"flash"},"since":5034},{"place":{"nest":"photo_spot"},"since":5156},{"place":{"beak":"otto"},"since":6246},{"place":{"nest":"turnstile"},"since":6580},{"place":{"beak":"duchess"},"since":6948},{"place":{"nest":"gift_shop"},"since":7073},{"place":{"shore":{"x":420,"y":625.8489921615537}},"since":8160},{"place":{"beak":"otto"},"since":9006},{"place":{"nest":"turnstile"},"since":9160},{"place":{"beak":"pip"},"since":9518},{"place":{"nest":"front_seat"},"since":9583}]},{"history":[{"place":"pool","since":0},{"place":"bucket","since":4560}]},{"history":[{"place":"pool","since":0},{"place":"bucket","since":4560}]},{"history":[{"place":"pool","since":0},{"place":"bucket","since":4560}]},{"history":[{"place":"pool","since":0},{"place":{"shore":{"x":628.2211651867989,"y":375}},"since":5760},{"place":{"beak":"pip"},"since":5910},{"place":{"nest":"front_seat"},"since":6117}]},{"history":[{"place":"pool","since":0},{"place":{"shore":{"x":30,"y":452.0155930610599}},"since":5760},{"place":{"beak":"squid"},"since":8296},{"place":{"nest":"splash_zone"},"since":8766},{"place":{"shore":{"x":780,"y":439.295857139196}},"since":9360}]},{"history":[{"place":"pool","since":0},{"place":"bucket","since":5760}]},{"history":[{"place":"pool","since":0},{"place":"bucket","since":5760}]},{"history":[{"place":"pool","since":0},{"place":"bucket","since":5760}]},{"history":[{"place":"pool","since":0},{"place":{"shore":{"x":665.039114675343,"y":636.676852497996}},"since":6960},{"place":{"beak":"monty"},"since":8105},{"place":{"nest":"gift_shop"},"since":8174}]},{"history":[{"place":"pool","since":0},{"place":{"shore":{"x":1044.8632198945982,"y":435.6260482060936}},"since":6960},{"place":{"beak":"bobbin"},"since":8007},{"place":{"nest":"lifebuoy"},"since":8112},{"place":{"shore":{"x":1135,"y":499.46924238420866}},"since":8160}]},{"history":[{"place":"pool","since":0},{"place":"bucket","since":6960}]},{"history":[{"place":"pool","since":0},{"place":"bucket","since":6960}]},{"history":[{"place":"pool","since":0},{"place":"bucket","since":6960}]},{"history":[{"place":"pool","since":0},{"place":{"shore":{"x":387.79102925897814,"y":375}},"since":8160},{"place":{"beak":"pip"},"since":9099},{"place":{"nest":"front_seat"},"since":9204},{"place":{"shore":{"x":420,"y":455.2925843660258}},"since":9360}]},{"history":[{"place":"pool","since":0},{"place":{"shore":{"x":441.0281179605598,"y":534.5800938865661}},"since":8160}]},{"history":[{"place":"pool","since":0},{"place":"bucket","since":8160}]},{"history":[{"place":"pool","since":0},{"place":"bucket","since":8160}]},{"history":[{"place":"pool","since":0},{"place":"bucket","since":8160}]},{"history":[{"place":"pool","since":0},{"place":{"shore":{"x":966.7887858229325,"y":714.0609829432469}},"since":9360}]},{"history":[{"place":"pool","since":0},{"place":{"shore":{"x":984.9787000532269,"y":382.38777050711184}},"since":9360}]},{"history":[{"place":"pool","since":0},{"place":"bucket","since":9360}]},{"history":[{"place":"pool","since":0},{"place":"bucket","since":9360}]},{"history":[{"place":"pool","since":0},{"place":"bucket","since":9360}]},{"history":[{"place":"pool","since":0}]},{"history":[{"place":"pool","since":0}]},{"history":[{"place":"pool","since":0}]},{"history":[{"place":"pool","since":0}]},{"history":[{"place":"pool","since":0}]},{"history":[{"place":"pool","since":0}]},{"history":[{"place":"pool","since":0}]},{"history":[{"place":"pool","since":0}]},{"history":[{"place":"pool","since":0}]},{"history":[{"place":"pool","since":0}]},{"history":[{"place":"pool","since":0}]},{"history":[{"place":"pool","since":0}]},{"history":[{"place":"pool","since":0}]},{"history":[{"place":"pool","since":0}]},{"history":[{"place":"pool","since":0}]},{"history":[{"place":"pool","since":0}]},{"history":[{"place":"pool","since":0}]},{"history":[{"place":"pool","since":0}]},{"history":[{"place":"pool","since":0}]},{"history":[{"place":"pool","since":0}]},{"history":[{"place":"pool","since":0}]},{"history":[{"place":"pool","since":0}]},{"history":[{"place":"pool","since":0}]},{"history":[{"place":"pool","since":0}]},{"history":[{"place":"pool","since":0}]},{"history":[{"place":"pool","since":0}]},{"history":[{"place":"pool","since":0}]},{"history":[{"place":"pool","since":0}]},{"history":[{"place":"pool","since":0}]},{"history":[{"place":"pool","since":0}]}]},"prized":0,"fish":6,"penguins":[{"gaze":{"at":{"x":155,"y":600},"facing":"right","is_open":true},"job":{"guard":9975},"job_since":7955,"fullness":832,"is_walking":false,"mind":{"grudges":[]}},{"gaze":{"at":{"x":254,"y":510},"facing":"right","is_open":false},"job":{"tug":{"home":"front_seat","side":"left"}},"job_since":9543,"fullness":1918,"is_walking":false,"mind":{"unwatched":"front_seat","grudges":[]}},{"gaze":{"at":{"x":256,"y":504},"facing":"right","is_open":true},"job":{"stroll":{"x":256,"y":504}},"job_since":9583,"fullness":2345,"is_walking":false,"mind":{"grudges":[]}},{"gaze":{"at":{"x":330,"y":500},"facing":"right","is_open":true},"job":{"guard":9906},"job_since":8415,"fullness":880,"is_walking":false,"mind":{"grudges":[]}},{"gaze":{"at":{"x":654.4779668964469,"y":450.8367675432645},"facing":"left","is_open":true},"job":{"stroll":{"x":593.2943840767178,"y":629.1631104720857}},"job_since":9446,"fullness":2787,"is_walking":true,"mind":{"grudges":[]}},{"gaze":{"at":{"x":510,"y":660},"facing":"right","is_open":true},"job":{"guard":9642},"job_since":8732,"fullness":1194,"is_walking":false,"mind":{"grudges":[{"theft":{"thief":"juno","home":"gift_shop","pebble":23,"spot":{"x":434,"y":670},"when":837},"seen_from":{"at":{"x":589.4955397005864,"y":640.4909315453542},"facing":"left","is_open":true}},{"theft":{"thief":"pip","home":"gift_shop","pebble":34,"spot":{"x":434,"y":670},"when":6427},"seen_from":{"at":{"x":510,"y":660},"facing":"left","is_open":true}}]}},{"gaze":{"at":{"x":690,"y":480},"facing":"right","is_open":true},"job":{"guard":9821},"job_since":8887,"fullness":1539,"is_walking":false,"mind":{"grudges":[]}},{"gaze":{"at":{"x":777.6527516180786,"y":515.1022085082188},"facing":"right","is_open":true},"job":{"stroll":{"x":777.6527516180786,"y":515.1022085082188}},"job_since":9541,"fullness":2754,"is_walking":false,"mind":{"grudges":[]}},{"gaze":{"at":{"x":870,"y":630},"facing":"left","is_open":true},"job":{"guard":9811},"job_since":8208,"fullness":823,"is_walking":false,"mind":{"grudges":[{"theft":{"thief":"wren","home":"photo_spot","pebble":34,"spot":{"x":946,"y":640},"when":477},"seen_from":{"at":{"x":870,"y":630},"facing":"right","is_open":true}},{"theft":{"thief":"bea","home":"photo_spot","pebble":39,"spot":{"x":794,"y":640},"when":4592},"seen_from":{"at":{"x":946.0831646028088,"y":681.914488862727},"facing":"left","is_open":true}}]}},{"gaze":{"at":{"x":944,"y":634},"facing":"left","is_open":true},"job":{"stroll":{"x":944,"y":634}},"job_since":9576,"fullness":2202,"is_walking":false,"mind":{"grudges":[{"theft":{"thief":"wren","home":"photo_spot","pebble":47,"spot":{"x":946,"y":640},"when":7132},"seen_from":{"at":{"x":870,"y":630},"facing":"right","is_open":true}}]}},{"gaze":{"at":{"x":1029.7851268900226,"y":551.3853379159191},"facing":"right","is_open":true},"job":"return_to_nest","job_since":9576,"fullness":1233,"is_walking":true,"mind":{"grudges":[{"theft":{"thief":"greta","home":"lifebuoy","pebble":38,"spot":{"x":969,"y":550},"when":9524},"seen_from":{"at":{"x":1045,"y":540},"facing":"left","is_open":true}}]}},{"gaze":{"at":{"x":805,"y":490},"facing":"left","is_open":true},"job":{"loiter":{"home":"splash_zone","side":"right"}},"job_since":9480,"fullness":2690,"is_walking":false,"mind":{"grudges":[]}}],"pairs":[{"on_duty":"mabel","brood":{"young":2,"warmth":100},"shift_since":7895,"this_year":{"chicks":0,"soakings":0,"robbed":3,"stolen":3},"past_years":[]},{"on_duty":"juno","brood":{"young":0,"warmth":56,"soaked_at":9360},"shift_since":8355,"this_year":{"chicks":0,"soakings":4,"robbed":4,"stolen":7},"past_years":[]},{"on_duty":"monty","brood":{"young":1,"warmth":56,"soaked_at":9360},"shift_since":8672,"this_year":{"chicks":0,"soakings":2,"robbed":6,"stolen":3},"past_years":[]},{"on_duty":"squid","brood":{"young":0,"warmth":56,"soaked_at":9360},"shift_since":8827,"this_year":{"chicks":0,"soakings":5,"robbed":4,"stolen":4},"past_years":[]},{"on_duty":"flash","brood":{"young":2,"warmth":49,"soaked_at":9360},"shift_since":8148,"this_year":{"chicks":0,"soakings":1,"robbed":5,"stolen":5},"past_years":[]},{"on_duty":"bobbin","brood":{"young":0,"warmth":54,"soaked_at":9360},"shift_since":8749,"this_year":{"chicks":0,"soakings":5,"robbed":6,"stolen":6},"past_years":[]}],"diary":[{"when":1908,"happening":{"theft":[{"thief":"greta","home":"gift_shop","pebble":42,"spot":{"x":586,"y":670},"when":1908},[]]}},{"when":2160,"happening":{"wave":[27,["lifebuoy"]]}},{"when":2162,"happening":{"theft":[{"thief":"juno","home":"lifebuoy","pebble":37,"spot":{"x":969,"y":550},"when":2162},[]]}},{"when":2694,"happening":{"theft":[{"thief":"bobbin","home":"photo_spot","pebble":42,"spot":{"x":946,"y":640},"when":2694},[]]}},{"when":3070,"happening":{"theft":[{"thief":"bobbin","home":"splash_zone","pebble":38,"spot":{"x":766,"y":490},"when":3070},[]]}},{"when":3360,"happening":{"wave":[32,["front_seat","splash_zone","lifebuoy"]]}},{"when":3360,"happening":{"lost_egg":"lifebuoy"}},{"when":3671,"happening":{"theft":[{"thief":"otto","home":"splash_zone","pebble":50,"spot":{"x":614,"y":490},"when":3671},[]]}},{"when":4084,"happening":{"theft":[{"thief":"pip","home":"turnstile","pebble":50,"spot":{"x":231,"y":610},"when":4084},[]]}},{"when":4560,"happening":{"wave":[25,[]]}},{"when":4592,"happening":{"theft":[{"thief":"bea","home":"photo_spot","pebble":39,"spot":{"x":794,"y":640},"when":4592},["flash"]]}},{"when":5414,"happening":{"theft":[{"thief":"monty","home":"front_seat","pebble":34,"spot":{"x":406,"y":510},"when":5414},[]]}},{"when":5432,"happening":{"theft":[{"thief":"bobbin","home":"splash_zone","pebble":39,"spot":{"x":766,"y":490},"when":5432},[]]}},{"when":5632,"happening":{"theft":[{"thief":"squid","home":"lifebuoy","pebble":39,"spot":{"x":969,"y":550},"when":5632},[]]}},{"when":5760,"happening":{"wave":[36,["front_seat","splash_zone","lifebuoy"]]}},{"when":5760,"happening":{"lost_egg":"front_seat"}},{"when":5760,"happening":{"lost_egg":"lifebuoy"}},{"when":5874,"happening":{"theft":[{"thief":"bobbin","home":"splash_zone","pebble":38,"spot":{"x":766,"y":490},"when":5874},[]]}},{"when":6000,"happening":{"hatched":9}},{"when":6246,"happening":{"theft":[{"thief":"otto","home":"photo_spot","pebble":66,"spot":{"x":794,"y":640},"when":6246},[]]}},{"when":6427,"happening":{"theft":[{"thief":"pip","home":"gift_shop","pebble":34,"spot":{"x":434,"y":670},"when":6427},["monty"]]}},{"when":6507,"happening":{"theft":[{"thief":"greta","home":"gift_shop","pebble":47,"spot":{"x":586,"y":670},"when":6507},[]]}},{"when":6948,"happening":{"theft":[{"thief":"duchess","home":"turnstile","pebble":66,"spot":{"x":231,"y":610},"when":6948},[]]}},{"when":6960,"happening":{"wave":[31,["splash_zone"]]}},{"when":6960,"happening":{"lost_chick":"splash_zone"}},{"when":7009,"happening":{"theft":[{"thief":"bea","home":"gift_shop","pebble":22,"spot":{"x":586,"y":670},"when":7009},[]]}},{"when":7132,"happening":{"theft":[{"thief":"wren","home":"photo_spot","pebble":47,"spot":{"x":946,"y":640},"when":7132},["greta"]]}},{"when":7185,"happening":{"dropped":["wren","greta",47]}},{"when":7436,"happening":{"theft":[{"thief":"bea","home":"front_seat","pebble":37,"spot":{"x":406,"y":510},"when":7436},[]]}},{"when":7776,"happening":{"theft":[{"thief":"mabel","home":"front_seat","pebble":50,"spot":{"x":254,"y":510},"when":7776},[]]}},{"when":7960,"happening":{"theft":[{"thief":"juno","home":"lifebuoy","pebble":46,"spot":{"x":969,"y":550},"when":7960},[]]}},{"when":8160,"happening":{"wave":[37,["front_seat","gift_shop","splash_zone","lifebuoy"]]}},{"when":8160,"happening":{"lost_chick":"splash_zone"}},{"when":8518,"happening":{"theft":[{"thief":"monty","home":"front_seat","pebble":46,"spot":{"x":406,"y":510},"when":8518},[]]}},{"when":9162,"happening":{"theft":[{"thief":"greta","home":"lifebuoy","pebble":44,"spot":{"x":1121,"y":550},"when":9162},[]]}},{"when":9360,"happening":{"wave":[43,["front_seat","gift_shop","splash_zone","photo_spot","lifebuoy"]]}},{"when":9360,"happening":{"lost_chick":"front_seat"}},{"when":9360,"happening":{"lost_chick":"gift_shop"}},{"when":9518,"happening":{"theft":[{"thief":"pip","home":"turnstile","pebble":66,"spot":{"x":231,"y":610},"when":9518},[]]}},{"when":9524,"happening":{"theft":[{"thief":"greta","home":"lifebuoy","pebble":38,"spot":{"x":969,"y":550},"when":9524},["bobbin"]]}}]}}
