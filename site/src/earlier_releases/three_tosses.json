{"colony":{"seed":11,"now":0,"pebbles":{"all":[{"history":[{"place":"pool","since":0},{"place":"bucket","since":0},{"place":{"nest":"splash_zone"},"since":0}]},{"history":[{"place":"pool","since":0},{"place":"bucket","since":0},{"place":{"nest":"splash_zone"},"since":0}]},{"history":[{"place":"pool","since":0},{"place":"bucket","since":0}]},{"history":[{"place":"pool","since":0},{"place":"bucket","since":0}]},{"history":[{"place":"pool","since":0},{"place":"bucket","since":0}]},{"history":[{"place":"pool","since":0},{"place":"bucket","since":0}]},{"history":[{"place":"pool","since":0},{"place":"bucket","since":0}]},{"history":[{"place":"pool","since":0},{"place":"bucket","since":0}]},{"history":[{"place":"pool","since":0},{"place":"bucket","since":0}]},{"history":[{"place":"pool","since":0},{"place":"bucket","since":0},{"place":{"nest":"splash_zone"},"since":0}]},{"history":[{"place":"pool","since":0},{"place":{"shore":{"x":155,"y":600}},"since":0},{"place":{"beak":"mabel"},"since":0},{"place":{"nest":"turnstile"},"since":0}]},{"history":[{"place":"pool","since":0},{"place":{"shore":{"x":155,"y":600}},"since":0},{"place":{"beak":"otto"},"since":0},{"place":{"nest":"turnstile"},"since":0}]},{"history":[{"place":"pool","since":0},{"place":{"shore":{"x":155,"y":600}},"since":0},{"place":{"beak":"mabel"},"since":0},{"place":{"nest":"turnstile"},"since":0}]},{"history":[{"place":"pool","since":0},{"place":{"shore":{"x":155,"y":600}},"since":0},{"place":{"beak":"otto"},"since":0},{"place":{"nest":"turnstile"},"since":0}]},{"history":[{"place":"pool","since":0},{"place":{"shore":{"x":155,"y":600}},"since":0},{"place":{"beak":"mabel"},"since":0},{"place":{"nest":"turnstile"},"since":0}]},{"history":[{"place":"pool","since":0},{"place":{"shore":{"x":330,"y":500}},"since":0},{"place":{"beak":"juno"},"since":0},{"place":{"nest":"front_seat"},"since":0}]},{"history":[{"place":"pool","since":0},{"place":{"shore":{"x":330,"y":500}},"since":0},{"place":{"beak":"pip"},"since":0},{"place":{"nest":"front_seat"},"since":0}]},{"history":[{"place":"pool","since":0},{"place":{"shore":{"x":330,"y":500}},"since":0},{"place":{"beak":"juno"},"since":0},{"place":{"nest":"front_seat"},"since":0}]},{"history":[{"place":"pool","since":0},{"place":{"shore":{"x":330,"y":500}},"since":0},{"place":{"beak":"pip"},"since":0},{"place":{"nest":"front_seat"},"since":0}]},{"history":[{"place":"pool","since":0},{"place":{"shore":{"x":330,"y":500}},"since":0},{"place":{"beak":"juno"},"since":0},{"place":{"nest":"front_seat"},"since":0}]},{"history":[{"place":"pool","since":0},{"place":{"shore":{"x":510,"y":660}},"since":0},{"place":{"beak":"duchess"},"since":0},{"place":{"nest":"gift_shop"},"since":0}]},{"history":[{"place":"pool","since":0},{"place":{"shore":{"x":510,"y":660}},"since":0},{"place":{"beak":"monty"},"since":0},{"place":{"nest":"gift_shop"},"since":0}]},{"history":[{"place":"pool","since":0},{"place":{"shore":{"x":510,"y":660}},"since":0},{"place":{"beak":"duchess"},"since":0},{"place":{"nest":"gift_shop"},"since":0}]},{"history":[{"place":"pool","since":0},{"place":{"shore":{"x":510,"y":660}},"since":0},{"place":{"beak":"monty"},"since":0},{"place":{"nest":"gift_shop"},"since":0}]},{"history":[{"place":"pool","since":0},{"place":{"shore":{"x":510,"y":660}},"since":0},{"place":{"beak":"duchess"},"since":0},{"place":{"nest":"gift_shop"},"since":0}]},{"history":[{"place":"pool","since":0},{"place":{"shore":{"x":690,"y":480}},"since":0},{"place":{"beak":"bea"},"since":0},{"place":{"nest":"splash_zone"},"since":0}]},{"history":[{"place":"pool","since":0},{"place":{"shore":{"x":690,"y":480}},"since":0},{"place":{"beak":"squid"},"since":0},{"place":{"nest":"splash_zone"},"since":0}]},{"history":[{"place":"pool","since":0},{"place":{"shore":{"x":690,"y":480}},"since":0},{"place":{"beak":"bea"},"since":0},{"place":{"nest":"splash_zone"},"since":0}]},{"history":[{"place":"pool","since":0},{"place":{"shore":{"x":690,"y":480}},"since":0},{"place":{"beak":"squid"},"since":0},{"place":{"nest":"splash_zone"},"since":0}]},{"history":[{"place":"pool","since":0},{"place":{"shore":{"x":690,"y":480}},"since":0},{"place":{"beak":"bea"},"since":0},{"place":{"nest":"splash_zone"},"since":0}]},{"history":[{"place":"pool","since":0},{"place":{"shore":{"x":870,"y":630}},"since":0},{"place":{"beak":"flash"},"since":0},{"place":{"nest":"photo_spot"},"since":0}]},{"history":[{"place":"pool","since":0},{"place":{"shore":{"x":870,"y":630}},"since":0},{"place":{"beak":"greta"},"since":0},{"place":{"nest":"photo_spot"},"since":0}]},{"history":[{"place":"pool","since":0},{"place":{"shore":{"x":870,"y":630}},"since":0},{"place":{"beak":"flash"},"since":0},{"place":{"nest":"photo_spot"},"since":0}]},{"history":[{"place":"pool","since":0},{"place":{"shore":{"x":870,"y":630}},"since":0},{"place":{"beak":"greta"},"since":0},{"place":{"nest":"photo_spot"},"since":0}]},{"history":[{"place":"pool","since":0},{"place":{"shore":{"x":870,"y":630}},"since":0},{"place":{"beak":"flash"},"since":0},{"place":{"nest":"photo_spot"},"since":0}]},{"history":[{"place":"pool","since":0},{"place":{"shore":{"x":1045,"y":540}},"since":0},{"place":{"beak":"wren"},"since":0},{"place":{"nest":"lifebuoy"},"since":0}]},{"history":[{"place":"pool","since":0},{"place":{"shore":{"x":1045,"y":540}},"since":0},{"place":{"beak":"bobbin"},"since":0},{"place":{"nest":"lifebuoy"},"since":0}]},{"history":[{"place":"pool","since":0},{"place":{"shore":{"x":1045,"y":540}},"since":0},{"place":{"beak":"wren"},"since":0},{"place":{"nest":"lifebuoy"},"since":0}]},{"history":[{"place":"pool","since":0},{"place":{"shore":{"x":1045,"y":540}},"since":0},{"place":{"beak":"bobbin"},"since":0},{"place":{"nest":"lifebuoy"},"since":0}]},{"history":[{"place":"pool","since":0},{"place":{"shore":{"x":1045,"y":540}},"since":0},{"place":{"beak":"wren"},"since":0},{"place":{"nest":"lifebuoy"},"since":0}]},{"history":[{"place":"pool","since":0},{"place":{"shore":{"x":238.45639381286227,"y":717.1712546288526}},"since":0}]},{"history":[{"place":"pool","since":0},{"place":{"shore":{"x":345.4228842793293,"y":707.8375832469906}},"since":0}]},{"history":[{"place":"pool","since":0},{"place":{"shore":{"x":1170,"y":458.75377438115737}},"since":0}]},{"history":[{"place":"pool","since":0},{"place":{"shore":{"x":101.75420077824184,"y":455.20176707083965}},"since":0}]},{"history":[{"place":"pool","since":0},{"place":{"shore":{"x":216.85754748939323,"y":375}},"since":0}]},{"history":[{"place":"pool","since":0},{"place":{"shore":{"x":302.0360358451268,"y":687.0058505666898}},"since":0}]},{"history":[{"place":"pool","since":0},{"place":{"shore":{"x":1100.7010464598377,"y":421.21490400622673}},"since":0}]},{"history":[{"place":"pool","since":0},{"place":{"shore":{"x":742.9378399432995,"y":603.298292612295}},"since":0}]},{"history":[{"place":"pool","since":0},{"place":{"shore":{"x":805.2221427604411,"y":549.7347851448114}},"since":0}]},{"history":[{"place":"pool","since":0},{"place":{"shore":{"x":750.8402250193584,"y":608.7305418783687}},"since":0}]},{"history":[{"place":"pool","since":0}]},{"history":[{"place":"pool","since":0}]},{"history":[{"place":"pool","since":0}]},{"history":[{"place":"pool","since":0}]},{"history":[{"place":"pool","since":0}]},{"history":[{"place":"pool","since":0}]},{"history":[{"place":"pool","since":0}]},{"history":[{"place":"pool","since":0}]},{"history":[{"place":"pool","since":0}]},{"history":[{"place":"pool","since":0}]},{"history":[{"place":"pool","since":0}]},{"history":[{"place":"pool","since":0}]},{"history":[{"place":"pool","since":0}]},{"history":[{"place":"pool","since":0}]},{"history":[{"place":"pool","since":0}]},{"history":[{"place":"pool","since":0}]},{"history":[{"place":"pool","since":0}]},{"history":[{"place":"pool","since":0}]},{"history":[{"place":"pool","since":0}]},{"history":[{"place":"pool","since":0}]},{"history":[{"place":"pool","since":0}]},{"history":[{"place":"pool","since":0}]},{"history":[{"place":"pool","since":0}]},{"history":[{"place":"pool","since":0}]},{"history":[{"place":"pool","since":0}]},{"history":[{"place":"pool","since":0}]},{"history":[{"place":"pool","since":0}]},{"history":[{"place":"pool","since":0}]},{"history":[{"place":"pool","since":0}]},{"history":[{"place":"pool","since":0}]},{"history":[{"place":"pool","since":0}]},{"history":[{"place":"pool","since":0}]},{"history":[{"place":"pool","since":0}]},{"history":[{"place":"pool","since":0}]},{"history":[{"place":"pool","since":0}]},{"history":[{"place":"pool","since":0}]},{"history":[{"place":"pool","since":0}]},{"history":[{"place":"pool","since":0}]},{"history":[{"place":"pool","since":0}]},{"history":[{"place":"pool","since":0}]},{"history":[{"place":"pool","since":0}]},{"history":[{"place":"pool","since":0}]},{"history":[{"place":"pool","since":0}]},{"history":[{"place":"pool","since":0}]},{"history":[{"place":"pool","since":0}]},{"history":[{"place":"pool","since":0}]},{"history":[{"place":"pool","since":0}]},{"history":[{"place":"pool","since":0}]},{"history":[{"place":"pool","since":0}]},{"history":[{"place":"pool","since":0}]},{"history":[{"place":"pool","since":0}]},{"history":[{"place":"pool","since":0}]},{"history":[{"place":"pool","since":0}]},{"history":[{"place":"pool","since":0}]},{"history":[{"place":"pool","since":0}]},{"history":[{"place":"pool","since":0}]},{"history":[{"place":"pool","since":0}]},{"history":[{"place":"pool","since":0}]},{"history":[{"place":"pool","since":0}]},{"history":[{"place":"pool","since":0}]},{"history":[{"place":"pool","since":0}]},{"history":[{"place":"pool","since":0}]},{"history":[{"place":"pool","since":0}]},{"history":[{"place":"pool","since":0}]},{"history":[{"place":"pool","since":0}]},{"history":[{"place":"pool","since":0}]},{"history":[{"place":"pool","since":0}]},{"history":[{"place":"pool","since":0}]},{"history":[{"place":"pool","since":0}]},{"history":[{"place":"pool","since":0}]}]},"prized":9,"fish":6,"penguins":[{"gaze":{"at":{"x":155,"y":600},"facing":"left","is_open":true},"job":{"guard":20},"job_since":0,"fullness":1602,"is_walking":false,"mind":{"grudges":[]}},{"gaze":{"at":{"x":235,"y":620},"facing":"left","is_open":true},"job":{"stroll":{"x":235,"y":620}},"job_since":0,"fullness":1641,"is_walking":false,"mind":{"grudges":[]}},{"gaze":{"at":{"x":330,"y":500},"facing":"left","is_open":true},"job":{"guard":20},"job_since":0,"fullness":1999,"is_walking":false,"mind":{"grudges":[]}},{"gaze":{"at":{"x":410,"y":520},"facing":"left","is_open":true},"job":{"stroll":{"x":410,"y":520}},"job_since":0,"fullness":1752,"is_walking":false,"mind":{"grudges":[]}},{"gaze":{"at":{"x":510,"y":660},"facing":"left","is_open":true},"job":{"guard":238},"job_since":0,"fullness":2122,"is_walking":false,"mind":{"grudges":[]}},{"gaze":{"at":{"x":590,"y":680},"facing":"left","is_open":true},"job":{"stroll":{"x":590,"y":680}},"job_since":0,"fullness":2338,"is_walking":false,"mind":{"grudges":[]}},{"gaze":{"at":{"x":690,"y":480},"facing":"left","is_open":true},"job":{"guard":15},"job_since":0,"fullness":1612,"is_walking":false,"mind":{"grudges":[]}},{"gaze":{"at":{"x":770,"y":500},"facing":"left","is_open":true},"job":{"stroll":{"x":770,"y":500}},"job_since":0,"fullness":1810,"is_walking":false,"mind":{"grudges":[]}},{"gaze":{"at":{"x":870,"y":630},"facing":"left","is_open":true},"job":{"guard":17},"job_since":0,"fullness":2733,"is_walking":false,"mind":{"grudges":[]}},{"gaze":{"at":{"x":950,"y":650},"facing":"left","is_open":true},"job":{"stroll":{"x":950,"y":650}},"job_since":0,"fullness":1874,"is_walking":false,"mind":{"grudges":[]}},{"gaze":{"at":{"x":1045,"y":540},"facing":"left","is_open":true},"job":{"guard":5},"job_since":0,"fullness":2709,"is_walking":false,"mind":{"grudges":[]}},{"gaze":{"at":{"x":1125,"y":560},"facing":"left","is_open":true},"job":{"stroll":{"x":1125,"y":560}},"job_since":0,"fullness":1365,"is_walking":false,"mind":{"grudges":[]}}],"pairs":[{"on_duty":"mabel","brood":{"young":2,"warmth":100},"shift_since":0,"this_year":{"chicks":0,"soakings":0,"robbed":0,"stolen":0},"past_years":[]},{"on_duty":"pip","brood":{"young":2,"warmth":100},"shift_since":0,"this_year":{"chicks":0,"soakings":0,"robbed":0,"stolen":0},"past_years":[]},{"on_duty":"duchess","brood":{"young":2,"warmth":100},"shift_since":0,"this_year":{"chicks":0,"soakings":0,"robbed":0,"stolen":0},"past_years":[]},{"on_duty":"squid","brood":{"young":2,"warmth":100},"shift_since":0,"this_year":{"chicks":0,"soakings":0,"robbed":0,"stolen":0},"past_years":[]},{"on_duty":"flash","brood":{"young":2,"warmth":100},"shift_since":0,"this_year":{"chicks":0,"soakings":0,"robbed":0,"stolen":0},"past_years":[]},{"on_duty":"bobbin","brood":{"young":2,"warmth":100},"shift_since":0,"this_year":{"chicks":0,"soakings":0,"robbed":0,"stolen":0},"past_years":[]}],"diary":[]}}
