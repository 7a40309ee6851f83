# Each member's name, and then their nicknames and any addresses that they connect from.
Ada Okafor: ada
Bob Lindqvist: bob
Carmen Ruiz: carmen, carmen_phone
Dmitri Volkov: dmitri
Esi Mensah: esi, *@esi.example.org
Farah Haddad: farah
Gus Tanaka: gus
Hana Novak: hana
Ivo Petrov: ivo
