2027-01-02 22:00:47	-->	dmitri (~dv@volkov.example.net) has joined #larkspur
2027-01-02 22:00:47	--	Nicks #larkspur: [@ada bob carmen dmitri farah]
2027-01-02 22:01:17	-->	esi (~esi@esi.example.org) has joined #larkspur
2027-01-02 22:01:32	-->	gus (~gus@tanaka.example.com) has joined #larkspur
2027-01-02 22:01:57	-->	hana (~hana@novak.example.org) has joined #larkspur
2027-01-02 22:02:12	-->	lurker (~web@gateway.example.net) has joined #larkspur
2027-01-02 22:02:37	-->	carmen_phone (~cruiz@mobile.example.com) has joined #larkspur
2027-01-02 22:03:07	@ada	Good evening, all. Let us begin.
2027-01-02 22:04:07	@ada	#motion The project shall be called Larkspur
2027-01-02 22:04:17	bob	+1
2027-01-02 22:04:21	carmen	+1
2027-01-02 22:04:27	dmitri	+1 at last
2027-01-02 22:04:33	esi	aye
2027-01-02 22:04:38	carmen_phone	+1
2027-01-02 22:04:47	gus	-1
2027-01-02 22:04:51	farah	+1
2027-01-02 22:04:59	hana	+0
2027-01-02 22:05:02	@ada	+1
2027-01-02 22:05:37	@ada	#close
2027-01-02 22:06:17	--	gus is now known as gus_tea
2027-01-02 22:08:07	@ada	#motion New code shall be under the MPL
2027-01-02 22:08:19	bob	+1
2027-01-02 22:08:27	carmen	+1
2027-01-02 22:08:38	dmitri	-1
2027-01-02 22:08:59	<--	ada (~ada@ada.example.org) has quit (*.net *.split)
2027-01-02 22:08:59	<--	bob (~bob@dsl-17.example.net) has quit (*.net *.split)
2027-01-02 22:08:59	<--	carmen (~cruiz@uni.example.edu) has quit (*.net *.split)
2027-01-02 22:08:59	<--	carmen_phone (~cruiz@mobile.example.com) has quit (*.net *.split)
2027-01-02 22:08:59	<--	esi (~esi@esi.example.org) has quit (*.net *.split)
2027-01-02 22:08:59	<--	farah (farah@znc.example.org) has quit (*.net *.split)
2027-01-02 22:08:59	<--	lurker (~web@gateway.example.net) has quit (*.net *.split)
2027-01-02 22:09:12	gus_tea	-1
2027-01-02 22:09:22	hana	-1 it should stay GPL
2027-01-02 22:10:47	dmitri	I think we are on our own here
2027-01-02 22:13:08	-->	ada (~ada@ada.example.org) has joined #larkspur
2027-01-02 22:13:08	-->	bob (~bob@dsl-17.example.net) has joined #larkspur
2027-01-02 22:13:08	-->	carmen (~cruiz@uni.example.edu) has joined #larkspur
2027-01-02 22:13:08	-->	carmen_phone (~cruiz@mobile.example.com) has joined #larkspur
2027-01-02 22:13:08	-->	esi (~esi@esi.example.org) has joined #larkspur
2027-01-02 22:13:08	-->	farah (farah@znc.example.org) has joined #larkspur
2027-01-02 22:13:08	-->	lurker (~web@gateway.example.net) has joined #larkspur
2027-01-02 22:13:37	@ada	Welcome back. Next item.
2027-01-02 22:15:07	@ada	#motion Farah shall be treasurer
2027-01-02 22:15:17	bob	+1
2027-01-02 22:15:27	<--	bob (~bob@dsl-17.example.net) has quit (Quit: school run)
2027-01-02 22:15:32	carmen	+1
2027-01-02 22:15:42	--	lurker is now known as bob
2027-01-02 22:15:49	bob	-1
2027-01-02 22:15:57	esi	+1
2027-01-02 22:16:05	gus_tea	+1
2027-01-02 22:16:12	farah	abstain
2027-01-02 22:16:19	dmitri	+1
2027-01-02 22:17:07	@ada	#close
2027-01-02 22:18:17	hana	One more item, I think?
2027-01-02 22:20:47	esi	Has the chair gone quiet?
2027-01-02 22:22:21	<--	ada (~ada@ada.example.org) has quit (*.net *.split)
2027-01-02 22:22:21	<--	bob (~web@gateway.example.net) has quit (*.net *.split)
2027-01-02 22:22:21	<--	carmen (~cruiz@uni.example.edu) has quit (*.net *.split)
2027-01-02 22:22:21	<--	carmen_phone (~cruiz@mobile.example.com) has quit (*.net *.split)
