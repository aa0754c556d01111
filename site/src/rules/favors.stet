// Favors, which are strings that run from somebody who owes one to somebody who holds it.
import ./people { Villager }

// Every favor has someone at each end, and they're never the same person.
pub type Favor { pub readonly debtor: Villager, pub readonly holder: Villager }
  claim @debtor != @holder

pub type Favors { pub readonly strings: List<Favor> = [] }

pub fn Favors.new() -> Favors { Favors {} }

pub fn Favors.held_by(self, who: Villager) -> Int { @strings.count(favor => favor.holder == who) }

pub fn Favors.owed_by(self, who: Villager) -> Int { @strings.count(favor => favor.debtor == who) }

pub fn Favors.balance(self, who: Villager) -> Int { @held_by(who) - @owed_by(who) }

// The payer lets the payee off a favor, or else hands over a string, or else ties a new one.
pub fn Favors.pay(edit self, from: Villager, to: Villager) {
  require from != to
  claim every who: Villager { @balance(who) == old @balance(who) + who.share(from, to) }

  // Nobody is put in debt by a deal that they had no part in.
  claim every who: Villager { who == from or @owed_by(who) <= old @owed_by(who) }

  if @strings.find(Favor { debtor: to, holder: from }) is some(at) {
    @strings.remove(at)
    return
  }

  if @strings.find_where(favor => favor.holder == from) is some(at) {
    debtor = @strings[at].debtor
    @strings[at] = Favor { debtor, holder: to }
    return
  }

  @strings.push(Favor { debtor: from, holder: to })
}

// Pulls every string that somebody holds. Those favors are done, and are returned.
pub fn Favors.call_in(edit self, holder: Villager) -> List<Favor> {
  claim result == old @strings.filter(favor => favor.holder == holder)
  claim @strings == old @strings.filter(favor => favor.holder != holder)

  called = @strings.filter(favor => favor.holder == holder)
  @strings.retain(favor => favor.holder != holder)
  called
}
