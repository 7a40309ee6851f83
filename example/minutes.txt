DRAFT MINUTES: Founding meeting of the Larkspur project
  Chair: Ada Okafor
  Quorum: 5 of 9 members
  Majority: more than 1/2 of the votes for and against

LOGS
  ada.log: 19:00:00 to 19:23:00 (all times are by its clock)
  dmitri.log: 19:00:40 to 19:22:14 (its clock is 03:00:07 ahead)
  farah.log: 19:00:05 to 19:22:14 (its clock is 05:00:41 behind)

ATTENDANCE
  Ada Okafor, as ada
  Bob Lindqvist, as bob
  Carmen Ruiz, as carmen, carmen_phone
  Dmitri Volkov, as dmitri
  Esi Mensah, as esi
  Farah Haddad, as farah
  Gus Tanaka, as gus, gus_tea
  Hana Novak, as hana
  Members not seen (1): Ivo Petrov
  Others, not counted (1): lurker/bob

SPLITS, FROM EACH SIDE THAT HAS A LOG
  At 19:08:00, ada.log:28
    Lost (3): dmitri, hana, gus_tea
  At 19:08:52, dmitri.log:25
    Lost (7): ada, bob, carmen, farah, esi, lurker, carmen_phone
  At 19:22:00, ada.log:50, but out of touch from 19:20:00, ada.log:46
    Lost (5): farah, esi, dmitri, gus_tea, hana
  At 19:22:14, dmitri.log:56, but out of touch from 19:20:40, dmitri.log:55
    Lost (4): ada, carmen, carmen_phone, bob

MOTION 1: The project shall be called Larkspur
  Result: CARRIED
  Put: 19:04:00, ada.log:12
  Closed: 19:05:00, ada.log:22
  Could see it put (8): Ada Okafor, Bob Lindqvist, Carmen Ruiz, Dmitri Volkov,
      Esi Mensah, Farah Haddad, Gus Tanaka, Hana Novak
  Toward the quorum of 5 (8): Ada Okafor, Bob Lindqvist, Carmen Ruiz,
      Dmitri Volkov, Esi Mensah, Farah Haddad, Gus Tanaka, Hana Novak
  For (6): Ada Okafor, Bob Lindqvist, Carmen Ruiz, Dmitri Volkov, Esi Mensah,
      Farah Haddad
  Against (1): Gus Tanaka
  Abstained (1): Hana Novak

MOTION 2: New code shall be under the MPL
  Result: CARRIED
  Put: 19:08:00, ada.log:24
  Closed: 19:10:00, ada.log:31
  Could see it put (8): Ada Okafor, Bob Lindqvist, Carmen Ruiz, Dmitri Volkov,
      Esi Mensah, Farah Haddad, Gus Tanaka, Hana Novak
  Cut off from the chair by the end (3): Dmitri Volkov, Gus Tanaka, Hana Novak
  Toward the quorum of 5 (6): Ada Okafor, Bob Lindqvist, Carmen Ruiz,
      Dmitri Volkov, Esi Mensah, Farah Haddad
  For (3): Ada Okafor, Bob Lindqvist, Carmen Ruiz
  Against (2): Dmitri Volkov, Esi Mensah
  Abstained: none
  ! Not counted: Gus Tanaka voted against, where the chair couldn't see it
      (19:09:05, dmitri.log:32).
  ! Not counted: Hana Novak voted against, where the chair couldn't see it
      (19:09:15, dmitri.log:33).
  ! With the votes that the chair couldn't see, it would be 3 for and 4 against,
      which WOULD CHANGE THE RESULT.

MOTION 3: Farah shall be treasurer
  Result: CARRIED
  Put: 19:15:00, ada.log:34
  Closed: 19:17:00, ada.log:44
  Could see it put (8): Ada Okafor, Bob Lindqvist, Carmen Ruiz, Dmitri Volkov,
      Esi Mensah, Farah Haddad, Gus Tanaka, Hana Novak
  Toward the quorum of 5 (8): Ada Okafor, Bob Lindqvist, Carmen Ruiz,
      Dmitri Volkov, Esi Mensah, Farah Haddad, Gus Tanaka, Hana Novak
  For (5): Bob Lindqvist, Carmen Ruiz, Dmitri Volkov, Esi Mensah, Gus Tanaka
  Against: none
  Abstained (1): Farah Haddad
  ! Not counted: someone named bob voted against, but isn't known to be a member
      (19:15:00, ada.log:39).

MOTION 4: The old mailing list shall be closed
  Result: NOT DECIDED, for lack of a quorum
  Put: 19:20:00, ada.log:46
  Closed: 19:21:00, ada.log:49
  Could see it put (2): Ada Okafor, Carmen Ruiz
  Cut off from the chair by the end (5): Dmitri Volkov, Esi Mensah,
      Farah Haddad, Gus Tanaka, Hana Novak
  Toward the quorum of 5 (2): Ada Okafor, Carmen Ruiz
  For (2): Ada Okafor, Carmen Ruiz
  Against: none
  Abstained: none

OTHER WARNINGS
  ! Someone who arrived as lurker from web@gateway.example.net used Bob
      Lindqvist's nickname bob at 19:15:00. They aren't counted. If it was Bob
      Lindqvist, add ada.log:38 to that member's line in members.txt.
