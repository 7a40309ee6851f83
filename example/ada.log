--- Log opened Sat Jan 02 19:00:05 2027
19:00 -!- ada [~ada@ada.example.org] has joined #larkspur
19:00 [Users #larkspur]
19:00 [@ada] [ bob] [ carmen] [ farah]
19:00 -!- dmitri [~dv@volkov.example.net] has joined #larkspur
19:01 -!- esi [~esi@esi.example.org] has joined #larkspur
19:01 -!- gus [~gus@tanaka.example.com] has joined #larkspur
19:01 -!- hana [~hana@novak.example.org] has joined #larkspur
19:02 -!- lurker [~web@gateway.example.net] has joined #larkspur
19:02 -!- carmen_phone [~cruiz@mobile.example.com] has joined #larkspur
19:03 <@ada> Good evening, all. Let us begin.
19:04 <@ada> #motion The project shall be called Larkspur
19:04 < bob> +1
19:04 < carmen> +1
19:04 < dmitri> +1 at last
19:04 < esi> aye
19:04 < carmen_phone> +1
19:04 < gus> -1
19:04 < farah> +1
19:04 < hana> +0
19:04 <@ada> +1
19:05 <@ada> #close
19:06 -!- gus is now known as gus_tea
19:08 <@ada> #motion New code shall be under the MPL
19:08 < bob> +1
19:08 < carmen> +1
19:08 < dmitri> -1
19:08 -!- Netsplit *.net <-> *.split quits: dmitri, gus_tea, hana
19:09 < esi> -1
19:09 <@ada> +1
19:10 <@ada> #close
19:13 -!- Netsplit over, joins: dmitri, gus_tea, hana
19:13 <@ada> Welcome back. Next item.
19:15 <@ada> #motion Farah shall be treasurer
19:15 < bob> +1
19:15 -!- bob [~bob@dsl-17.example.net] has quit [Quit: school run]
19:15 < carmen> +1
19:15 -!- lurker is now known as bob
19:15 < bob> -1
19:15 < esi> +1
19:15 < gus_tea> +1
19:16 < farah> abstain
19:16 < dmitri> +1
19:17 <@ada> #close
19:18 < hana> One more item, I think?
19:20 <@ada> #motion The old mailing list shall be closed
19:20 < carmen> +1
19:20 <@ada> +1
19:21 <@ada> #close
19:22 -!- Netsplit *.net <-> *.split quits: dmitri, esi, farah, gus_tea, hana
19:23 <@ada> Oh. We are adjourned, then.
--- Log closed Sat Jan 02 19:24:00 2027
