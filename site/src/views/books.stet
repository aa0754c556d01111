// The village's books, where every button, egg, favor and sack can be counted.
import fields
import extra/data_table
import widgets/dialog
import ../rules/homes { Homes }
import ../rules/people { Villager }
import ../theater
import ../words/narrator

data Account { name: Text, pocket: Int, coat: Int, eggs: Int, owes: Int, owed: Int, sacks: Int }

Account is fields.Fields

fn accounts_of(homes: Homes) -> List<Account> {
  Villager.all.map(who => Account {
    name: who.title,
    pocket: homes.pocket(who),
    coat: homes.coat(who),
    eggs: homes.basket(who),
    owes: homes.goods.favors.owed_by(who),
    owed: homes.goods.favors.held_by(who),
    sacks: homes.oats.count(who),
  })
}

pub view Books() {
  live accounts = accounts_of(theater.show.village.homes)
  live columns = [
    data_table.column("name", "Who"),
    data_table.column("pocket", "In pocket", numeric: true),
    data_table.column("coat", "On coat", numeric: true),
    data_table.column("eggs", "Eggs", numeric: true),
    data_table.column("owes", "Owes", numeric: true),
    data_table.column("owed", "Is owed", numeric: true),
    data_table.column("sacks", "Sacks", numeric: true),
  ]
  live table = data_table.table(@accounts, account => account.name, @columns)

  <dialog.Dialog class="books" aria-label="The books" on.close={theater.close_overlay()}>
    <button class="close" on.click={theater.close_overlay()}>"Close"</button>
    <h2>"All accounted for"</h2>
    <Sums accounts={@accounts}/>
    <data_table.Table table={@table} label="Who has what"/>
    <Winters/>
  </dialog.Dialog>
}

view Winters() {
  live winters = theater.show.village.finished_winters()

  <h3>"Winters"</h3>
  if @winters.is_empty() { <p>"No winter has finished yet."</p> }
  <dl class="winters">
    for at, winter in @winters key at {
      <dt>"Year {at + 1}"</dt>
      <dd>{narrator.reckoning(winter)}</dd>
    }
  </dl>
}

// The sums are added up from the table's own rows, so they would show anything that had gone
// astray.
view Sums(accounts: [Account]) {
  live eggs = theater.show.village.homes.goods.eggs
  live oats = theater.show.village.homes.oats
  live in_pockets = accounts.sum(account => account.pocket)
  live on_coats = accounts.sum(account => account.coat)
  live in_baskets = accounts.sum(account => account.eggs)
  live by_houses = accounts.sum(account => account.sacks)

  <dl class="sums">
    <dt>"Buttons"</dt>
    <dd>"{@in_pockets} in pockets + {@on_coats} on coats = {@in_pockets + @on_coats}"</dd>
    <dt>"Eggs"</dt>
    <dd>
      "{@in_baskets} in baskets + {@eggs.eaten} eaten + {@eggs.spoiled} spoiled + "
      "{@eggs.hatched} hatched + {@eggs.broken} broken = {@eggs.laid} laid"
    </dd>
    <dt>"Favors"</dt>
    <dd>
      "{accounts.sum(account => account.owes)} owing = {accounts.sum(account => account.owed)} owed"
    </dd>
    <dt>"Sacks"</dt>
    <dd>
      "{@by_houses} by houses + {@oats.eaten} eaten + {@oats.sown} sown = "
      "{@oats.brought_in} brought in"
    </dd>
  </dl>
}
