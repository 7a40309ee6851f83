// Who has left their vote with whom. A member is their position in the membership list.

pub type Proxies { pub readonly holders: Map<Int, Size> = Map() }  // By giver.
  // No proxy is passed on, so a holder's vote is always their own.
  claim every giver: Int {
    @holders.get(giver) is not some(holder) or not @holders.has(holder)
  }

pub type Clash = gives_two(Size) | gives_and_holds(Size)

pub fn Proxies.new() -> Proxies { Proxies {} }

pub fn Proxies.add(edit self, giver: Size, holder: Size) {
  claim fails
    == ((old @holders).has(giver)
      or giver == holder
      or (old @holders).has(holder)
      or any other: Int { (old @holders).get(other) == giver })
  claim if succeeds {
    every member: Int {
      @holders.get(member) == if member == giver { holder } else { (old @holders).get(member) }
    }
  }

  if @holders.has(giver) { fail Clash.gives_two(giver) }
  if giver == holder or @holders.has(holder) { fail Clash.gives_and_holds(holder) }
  if @holders.any((_, other) => other == giver) { fail Clash.gives_and_holds(giver) }
  @holders[giver] = holder
}
