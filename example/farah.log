[13:59:24] *** Joins: ada (~ada@ada.example.org)
[13:59:59] *** Joins: dmitri (~dv@volkov.example.net)
[14:00:29] *** Joins: esi (~esi@esi.example.org)
[14:00:44] *** Joins: gus (~gus@tanaka.example.com)
[14:01:09] *** Joins: hana (~hana@novak.example.org)
[14:01:24] *** Joins: lurker (~web@gateway.example.net)
[14:01:49] *** Joins: carmen_phone (~cruiz@mobile.example.com)
[14:02:19] <ada> Good evening, all. Let us begin.
[14:03:19] <ada> #motion The project shall be called Larkspur
[14:03:29] <bob> +1
[14:03:33] <carmen> +1
[14:03:39] <dmitri> +1 at last
[14:03:45] <esi> aye
[14:03:50] <carmen_phone> +1
[14:03:59] <gus> -1
[14:04:03] <farah> +1
[14:04:11] <hana> +0
[14:04:14] <ada> +1
[14:04:49] <ada> #close
[14:05:29] *** gus is now known as gus_tea
[14:07:19] <ada> #motion New code shall be under the MPL
[14:07:31] <bob> +1
[14:07:39] <carmen> +1
[14:07:50] <dmitri> -1
[14:08:09] *** Quits: dmitri (~dv@volkov.example.net) (*.net *.split)
[14:08:09] *** Quits: gus_tea (~gus@tanaka.example.com) (*.net *.split)
[14:08:09] *** Quits: hana (~hana@novak.example.org) (*.net *.split)
[14:08:29] <esi> -1
[14:08:49] <ada> +1
[14:09:39] <ada> #close
[14:12:19] *** Joins: dmitri (~dv@volkov.example.net)
[14:12:19] *** Joins: gus_tea (~gus@tanaka.example.com)
[14:12:19] *** Joins: hana (~hana@novak.example.org)
[14:12:49] <ada> Welcome back. Next item.
[14:14:19] <ada> #motion Farah shall be treasurer
[14:14:29] <bob> +1
[14:14:39] *** Quits: bob (~bob@dsl-17.example.net) (Quit: school run)
[14:14:44] <carmen> +1
[14:14:54] *** lurker is now known as bob
[14:15:01] <bob> -1
[14:15:09] <esi> +1
[14:15:17] <gus_tea> +1
[14:15:24] <farah> abstain
[14:15:31] <dmitri> +1
[14:16:19] <ada> #close
[14:17:29] <hana> One more item, I think?
[14:19:59] <esi> Has the chair gone quiet?
[14:21:33] *** Quits: ada (~ada@ada.example.org) (*.net *.split)
[14:21:33] *** Quits: bob (~web@gateway.example.net) (*.net *.split)
[14:21:33] *** Quits: carmen (~cruiz@uni.example.edu) (*.net *.split)
[14:21:33] *** Quits: carmen_phone (~cruiz@mobile.example.com) (*.net *.split)
