{"colony":{"seed":1,"now":1300,"pebbles":{"all":[{"history":[{"place":"pool","since":0},{"place":"bucket","since":0}],"layer":0},{"history":[{"place":"pool","since":0},{"place":"bucket","since":0}],"layer":0},{"history":[{"place":"pool","since":0},{"place":"bucket","since":0}],"layer":0},{"history":[{"place":"pool","since":0},{"place":"bucket","since":0}],"layer":0},{"history":[{"place":"pool","since":0},{"place":"bucket","since":0}],"layer":0},{"history":[{"place":"pool","since":0},{"place":"bucket","since":0}],"layer":0},{"history":[{"place":"pool","since":0},{"place":"bucket","since":0}],"layer":0},{"history":[{"place":"pool","since":0},{"place":"bucket","since":0}],"layer":0},{"history":[{"place":"pool","since":0},{"place":"bucket","since":0}],"layer":0},{"history":[{"place":"pool","since":0},{"place":"bucket","since":0}],"layer":0},{"history":[{"place":"pool","since":0},{"place":{"shore":{"x":155,"y":600}},"since":0},{"place":{"beak":"mabel"},"since":0},{"place":{"nest":"turnstile"},"since":0}],"layer":1},{"history":[{"place":"pool","since":0},{"place":{"shore":{"x":155,"y":600}},"since":0},{"place":{"beak":"otto"},"since":0},{"place":{"nest":"turnstile"},"since":0}],"layer":2},{"history":[{"place":"pool","since":0},{"place":{"shore":{"x":155,"y":600}},"since":0},{"place":{"beak":"mabel"},"since":0},{"place":{"nest":"turnstile"},"since":0}],"layer":3},{"history":[{"place":"pool","since":0},{"place":{"shore":{"x":155,"y":600}},"since":0},{"place":{"beak":"otto"},"since":0},{"place":{"nest":"turnstile"},"since":0}],"layer":4},{"history":[{"place":"pool","since":0},{"place":{"shore":{"x":155,"y":600}},"since":0},{"place":{"beak":"mabel"},"since":0},{"place":{"nest":"turnstile"},"since":0}],"layer":5},{"history":[{"place":"pool","since":0},{"place":{"shore":{"x":330,"y":500}},"since":0},{"place":{"beak":"juno"},"since":0},{"place":{"nest":"front_seat"},"since":0}],"layer":1},{"history":[{"place":"pool","since":0},{"place":{"shore":{"x":330,"y":500}},"since":0},{"place":{"beak":"pip"},"since":0},{"place":{"nest":"front_seat"},"since":0}],"layer":2},{"history":[{"place":"pool","since":0},{"place":{"shore":{"x":330,"y":500}},"since":0},{"place":{"beak":"juno"},"since":0},{"place":{"nest":"front_seat"},"since":0}],"layer":3},{"history":[{"place":"pool","since":0},{"place":{"shore":{"x":330,"y":500}},"since":0},{"place":{"beak":"pip"},"since":0},{"place":{"nest":"front_seat"},"since":0}],"layer":4},{"history":[{"place":"pool","since":0},{"place":{"shore":{"x":330,"y":500}},"since":0},{"place":{"beak":"juno"},"since":0},{"place":{"nest":"front_seat"},"since":0}],"layer":5},{"history":[{"place":"pool","since":0},{"place":{"shore":{"x":510,"y":660}},"since":0},{"place":{"beak":"duchess"},"since":0},{"place":{"nest":"gift_shop"},"since":0}],"layer":1},{"history":[{"place":"pool","since":0},{"place":{"shore":{"x":510,"y":660}},"since":0},{"place":{"beak":"monty"},"since":0},{"place":{"nest":"gift_shop"},"since":0}],"layer":2},{"history":[{"place":"pool","since":0},{"place":{"shore":{"x":510,"y":660}},"since":0},{"place":{"beak":"duchess"},"since":0},{"place":{"nest":"gift_shop"},"since":0}],"layer":3},{"history":[{"place":"pool","since":0},{"place":{"shore":{"x":510,"y":660}},"since":0},{"place":{"beak":"monty"},"since":0},{"place":{"nest":"gift_shop"},"since":0}],"layer":4},{"history":[{"place":"pool","since":0},{"place":{"shore":{"x":510,"y":660}},"since":0},{"place":{"beak":"duchess"},"since":0},{"place":{"nest":"gift_shop"},"since":0}],"layer":5},{"history":[{"place":"pool","since":0},{"place":{"shore":{"x":690,"y":480}},"since":0},{"place":{"beak":"bea"},"since":0},{"place":{"nest":"splash_zone"},"since":0}],"layer":1},{"history":[{"place":"pool","since":0},{"place":{"shore":{"x":690,"y":480}},"since":0},{"place":{"beak":"squid"},"since":0},{"place":{"nest":"splash_zone"},"since":0}],"layer":2},{"history":[{"place":"pool","since":0},{"place":{"shore":{"x":690,"y":480}},"since":0},{"place":{"beak":"bea"},"since":0},{"place":{"nest":"splash_zone"},"since":0}],"layer":3},{"history":[{"place":"pool","since":0},{"place":{"shore":{"x":690,"y":480}},"since":0},{"place":{"beak":"squid"},"since":0},{"place":{"nest":"splash_zone"},"since":0}],"layer":4},{"history":[{"place":"pool","since":0},{"place":{"shore":{"x":690,"y":480}},"since":0},{"place":{"beak":"bea"},"since":0},{"place":{"nest":"splash_zone"},"since":0}],"layer":5},{"history":[{"place":"pool","since":0},{"place":{"shore":{"x":870,"y":630}},"since":0},{"place":{"beak":"flash"},"since":0},{"place":{"nest":"photo_spot"},"since":0}],"layer":1},{"history":[{"place":"pool","since":0},{"place":{"shore":{"x":870,"y":630}},"since":0},{"place":{"beak":"greta"},"since":0},{"place":{"nest":"photo_spot"},"since":0}],"layer":2},{"history":[{"place":"pool","since":0},{"place":{"shore":{"x":870,"y":630}},"since":0},{"place":{"beak":"flash"},"since":0},{"place":{"nest":"photo_spot"},"since":0}],"layer":3},{"history":[{"place":"pool","since":0},{"place":{"shore":{"x":870,"y":630}},"since":0},{"place":{"beak":"greta"},"since":0},{"place":{"nest":"photo_spot"},"since":0},{"place":{"beak":"wren"},"since":935},{"place":{"nest":"lifebuoy"},"since":994}],"layer":6},{"history":[{"place":"pool","since":0},{"place":{"shore":{"x":870,"y":630}},"since":0},{"place":{"beak":"flash"},"since":0},{"place":{"nest":"photo_spot"},"since":0},{"place":{"beak":"wren"},"since":438},{"place":{"nest":"lifebuoy"},"since":497},{"place":{"beak":"bea"},"since":616},{"place":{"nest":"splash_zone"},"since":743}],"layer":6},{"history":[{"place":"pool","since":0},{"place":{"shore":{"x":1045,"y":540}},"since":0},{"place":{"beak":"wren"},"since":0},{"place":{"nest":"lifebuoy"},"since":0}],"layer":1},{"history":[{"place":"pool","since":0},{"place":{"shore":{"x":1045,"y":540}},"since":0},{"place":{"beak":"bobbin"},"since":0},{"place":{"nest":"lifebuoy"},"since":0}],"layer":2},{"history":[{"place":"pool","since":0},{"place":{"shore":{"x":1045,"y":540}},"since":0},{"place":{"beak":"wren"},"since":0},{"place":{"nest":"lifebuoy"},"since":0}],"layer":3},{"history":[{"place":"pool","since":0},{"place":{"shore":{"x":1045,"y":540}},"since":0},{"place":{"beak":"bobbin"},"since":0},{"place":{"nest":"lifebuoy"},"since":0}],"layer":4},{"history":[{"place":"pool","since":0},{"place":{"shore":{"x":1045,"y":540}},"since":0},{"place":{"beak":"wren"},"since":0},{"place":{"nest":"lifebuoy"},"since":0}],"layer":5},{"history":[{"place":"pool","since":0},{"place":{"shore":{"x":54.98420263551527,"y":382.95877122296537}},"since":0}],"layer":0},{"history":[{"place":"pool","since":0},{"place":{"shore":{"x":555.8762337879938,"y":538.7305573215508}},"since":0},{"place":{"beak":"bea"},"since":1117},{"place":{"nest":"splash_zone"},"since":1183}],"layer":8},{"history":[{"place":"pool","since":0},{"place":{"shore":{"x":485.32908285292723,"y":436.2986475192872}},"since":0},{"place":{"beak":"juno"},"since":297},{"place":{"nest":"front_seat"},"since":382}],"layer":7},{"history":[{"place":"pool","since":0},{"place":{"shore":{"x":30,"y":677.2487299844896}},"since":0}],"layer":0},{"history":[{"place":"pool","since":0},{"place":{"shore":{"x":513.5508066197732,"y":502.1766083599407}},"since":0}],"layer":0},{"history":[{"place":"pool","since":0},{"place":{"shore":{"x":296.6748564680909,"y":661.487979885547}},"since":0},{"place":{"beak":"otto"},"since":1033},{"place":{"nest":"turnstile"},"since":1105}],"layer":6},{"history":[{"place":"pool","since":0},{"place":{"shore":{"x":460.86979046447885,"y":528.8897585214477}},"since":0},{"place":{"beak":"juno"},"since":102},{"place":{"nest":"front_seat"},"since":152}],"layer":6},{"history":[{"place":"pool","since":0},{"place":{"shore":{"x":100.53300339020326,"y":375}},"since":0}],"layer":0},{"history":[{"place":"pool","since":0},{"place":{"shore":{"x":593.2838766760733,"y":588.7798758229179}},"since":0}],"layer":0},{"history":[{"place":"pool","since":0},{"place":{"shore":{"x":606.1027131682926,"y":544.4834485336844}},"since":0},{"place":{"beak":"bea"},"since":941},{"place":{"nest":"splash_zone"},"since":991}],"layer":7},{"history":[{"place":"pool","since":0},{"place":{"shore":{"x":1153.7098263589776,"y":524.3060787884687}},"since":960},{"place":{"beak":"wren"},"since":1217},{"place":{"nest":"lifebuoy"},"since":1249}],"layer":7},{"history":[{"place":"pool","since":0},{"place":{"shore":{"x":778.998352798553,"y":375}},"since":960}],"layer":0},{"history":[{"place":"pool","since":0},{"place":"bucket","since":960}],"layer":0},{"history":[{"place":"pool","since":0},{"place":"bucket","since":960}],"layer":0},{"history":[{"place":"pool","since":0},{"place":"bucket","since":960}],"layer":0},{"history":[{"place":"pool","since":0}],"layer":0},{"history":[{"place":"pool","since":0}],"layer":0},{"history":[{"place":"pool","since":0}],"layer":0},{"history":[{"place":"pool","since":0}],"layer":0},{"history":[{"place":"pool","since":0}],"layer":0},{"history":[{"place":"pool","since":0}],"layer":0},{"history":[{"place":"pool","since":0}],"layer":0},{"history":[{"place":"pool","since":0}],"layer":0},{"history":[{"place":"pool","since":0}],"layer":0},{"history":[{"place":"pool","since":0}],"layer":0},{"history":[{"place":"pool","since":0}],"layer":0},{"history":[{"place":"pool","since":0}],"layer":0},{"history":[{"place":"pool","since":0}],"layer":0},{"history":[{"place":"pool","since":0}],"layer":0},{"history":[{"place":"pool","since":0}],"layer":0},{"history":[{"place":"pool","since":0}],"layer":0},{"history":[{"place":"pool","since":0}],"layer":0},{"history":[{"place":"pool","since":0}],"layer":0},{"history":[{"place":"pool","since":0}],"layer":0},{"history":[{"place":"pool","since":0}],"layer":0},{"history":[{"place":"pool","since":0}],"layer":0},{"history":[{"place":"pool","since":0}],"layer":0},{"history":[{"place":"pool","since":0}],"layer":0},{"history":[{"place":"pool","since":0}],"layer":0},{"history":[{"place":"pool","since":0}],"layer":0},{"history":[{"place":"pool","since":0}],"layer":0},{"history":[{"place":"pool","since":0}],"layer":0},{"history":[{"place":"pool","since":0}],"layer":0},{"history":[{"place":"pool","since":0}],"layer":0},{"history":[{"place":"pool","since":0}],"layer":0},{"history":[{"place":"pool","since":0}],"layer":0},{"history":[{"place":"pool","since":0}],"layer":0},{"history":[{"place":"pool","since":0}],"layer":0},{"history":[{"place":"pool","since":0}],"layer":0},{"history":[{"place":"pool","since":0}],"layer":0},{"history":[{"place":"pool","since":0}],"layer":0},{"history":[{"place":"pool","since":0}],"layer":0},{"history":[{"place":"pool","since":0}],"layer":0},{"history":[{"place":"pool","since":0}],"layer":0},{"history":[{"place":"pool","since":0}],"layer":0},{"history":[{"place":"pool","since":0}],"layer":0},{"history":[{"place":"pool","since":0}],"layer":0},{"history":[{"place":"pool","since":0}],"layer":0},{"history":[{"place":"pool","since":0}],"layer":0},{"history":[{"place":"pool","since":0}],"layer":0},{"history":[{"place":"pool","since":0}],"layer":0},{"history":[{"place":"pool","since":0}],"layer":0},{"history":[{"place":"pool","since":0}],"layer":0},{"history":[{"place":"pool","since":0}],"layer":0},{"history":[{"place":"pool","since":0}],"layer":0},{"history":[{"place":"pool","since":0}],"layer":0},{"history":[{"place":"pool","since":0}],"layer":0},{"history":[{"place":"pool","since":0}],"layer":0},{"history":[{"place":"pool","since":0}],"layer":0},{"history":[{"place":"pool","since":0}],"layer":0},{"history":[{"place":"pool","since":0}],"layer":0},{"history":[{"place":"pool","since":0}],"layer":0},{"history":[{"place":"pool","since":0}],"layer":0},{"history":[{"place":"pool","since":0}],"layer":0},{"history":[{"place":"pool","since":0}],"layer":0},{"history":[{"place":"pool","since":0}],"layer":0},{"history":[{"place":"pool","since":0}],"layer":0},{"history":[{"place":"pool","since":0}],"layer":0},{"history":[{"place":"pool","since":0}],"layer":0},{"history":[{"place":"pool","since":0}],"layer":0}]},"prized":0,"fish":5,"penguins":[{"gaze":{"at":{"x":155,"y":600},"facing":"left","is_open":true},"job":{"guard":1456},"job_since":0,"fullness":1165,"is_walking":false,"mind":{"grudges":[]}},{"gaze":{"at":{"x":215,"y":510},"facing":"right","is_open":true},"job":{"loiter":{"home":"front_seat","side":"left"}},"job_since":1242,"fullness":933,"is_walking":false,"mind":{"grudges":[]}},{"gaze":{"at":{"x":330,"y":500},"facing":"left","is_open":true},"job":{"guard":1406},"job_since":0,"fullness":3000,"fed_at":1300,"is_walking":false,"mind":{"grudges":[]}},{"gaze":{"at":{"x":373.91965039507863,"y":316.22287356590596},"facing":"left","is_open":true},"job":{"feed":{"x":339.07903988654584,"y":313.31997851698685}},"job_since":794,"fullness":1322,"is_walking":true,"mind":{"grudges":[]}},{"gaze":{"at":{"x":898.2821212295,"y":315.8281811030252},"facing":"right","is_open":true},"job":{"feed":{"x":898.8869454801113,"y":315.7871015937572}},"job_since":740,"fullness":1941,"is_walking":true,"mind":{"grudges":[]}},{"gaze":{"at":{"x":510,"y":660},"facing":"left","is_open":true},"job":{"guard":1479},"job_since":800,"fullness":1461,"is_walking":false,"mind":{"grudges":[]}},{"gaze":{"at":{"x":690,"y":480},"facing":"left","is_open":true},"job":{"guard":1542},"job_since":0,"fullness":893,"is_walking":false,"mind":{"grudges":[]}},{"gaze":{"at":{"x":545.5595765005817,"y":494.7102398303199},"facing":"left","is_open":true},"job":{"approach":{"home":"front_seat","side":"right"}},"job_since":1243,"fullness":1623,"is_walking":true,"mind":{"grudges":[]}},{"gaze":{"at":{"x":870,"y":630},"facing":"left","is_open":true},"job":{"guard":1539},"job_since":0,"fullness":1579,"is_walking":false,"mind":{"grudges":[]}},{"gaze":{"at":{"x":620.0999999999997,"y":670},"facing":"left","is_open":true},"job":{"creep":{"home":"gift_shop","side":"right"}},"job_since":1293,"fullness":980,"is_walking":true,"mind":{"unwatched":"gift_shop","grudges":[]}},{"gaze":{"at":{"x":1045,"y":540},"facing":"right","is_open":true},"job":{"guard":1588},"job_since":0,"fullness":1503,"is_walking":false,"mind":{"grudges":[]}},{"gaze":{"at":{"x":1119,"y":544},"facing":"left","is_open":true},"job":{"stroll":{"x":1119,"y":544}},"job_since":1249,"fullness":784,"is_walking":false,"mind":{"grudges":[]}}],"pairs":[{"on_duty":"mabel","brood":{"young":2,"warmth":100},"shift_since":0,"this_year":{"chicks":0,"soakings":0,"robbed":0,"stolen":0},"past_years":[]},{"on_duty":"pip","brood":{"young":2,"warmth":100},"shift_since":0,"this_year":{"chicks":0,"soakings":0,"robbed":0,"stolen":0},"past_years":[]},{"on_duty":"monty","brood":{"young":2,"warmth":100},"shift_since":740,"this_year":{"chicks":0,"soakings":0,"robbed":0,"stolen":0},"past_years":[]},{"on_duty":"squid","brood":{"young":2,"warmth":100},"shift_since":0,"this_year":{"chicks":0,"soakings":0,"robbed":0,"stolen":1},"past_years":[]},{"on_duty":"flash","brood":{"young":2,"warmth":100},"shift_since":0,"this_year":{"chicks":0,"soakings":0,"robbed":2,"stolen":0},"past_years":[]},{"on_duty":"bobbin","brood":{"young":2,"warmth":100},"shift_since":0,"this_year":{"chicks":0,"soakings":0,"robbed":1,"stolen":2},"past_years":[]}],"diary":[{"when":438,"happening":{"theft":[{"thief":"wren","home":"photo_spot","pebble":34,"spot":{"x":946,"y":640},"when":438},[]]}},{"when":616,"happening":{"theft":[{"thief":"bea","home":"lifebuoy","pebble":34,"spot":{"x":969,"y":550},"when":616},[]]}},{"when":935,"happening":{"theft":[{"thief":"wren","home":"photo_spot","pebble":33,"spot":{"x":946,"y":640},"when":935},[]]}},{"when":960,"happening":{"wave":[22,[]]}}]}}