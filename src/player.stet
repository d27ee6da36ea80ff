// A player's file. Each `rest` keeps the fields that only the game knows.
import json { Json }
import ./letters { Letter, count_mailed }
import ./stacks { Count, Lot, count_ordinary }
import ./surrogates

pub type Spent = Int where it >= 0
pub type Balance = Int where -1_000_000_000_000_000_000 <= it <= 1_000_000_000_000_000_000

// A sum over a campaign's life. Amends that go up and down can take it past any Count.
pub type Total = Int where it >= 0

// What a campaign gave of one item, and what it takes to tell how much of it remains. That count
// starts at the gift, and afresh at each amend that changes the item's due.
pub data Entry {
  given: Total,
  mailed: Total,
  own_before: Balance,  // `Player.own` when the count started
  spent_before: Spent,
  taken_back: Total = 0,
  amended: Amended? = none,
}
  where mailed <= given
    and Count.of(given - taken_back) is some(had)
    and (amended?.gone else 0) <= had

// How an item stood just after the last amend that changed its due.
pub data Amended {
  gone: Count,       // how much of what the player has had no longer remained
  shortfall: Count,  // how much of that they weren't due
  unopened: Count,   // how much remained in the campaign's letters
} where shortfall <= gone

pub fn Entry.had(self) -> Count { @given - @taken_back }
pub fn Entry.shortfall(self) -> Count { @amended?.shortfall else 0 }

// This means nothing once the receipt is recalled.
pub fn Entry.due(self) -> Count { @had() - @shortfall() }

// How much remained when the count started, in all and in letters.
pub fn Entry.counted(self) -> Count { @had() - (@amended?.gone else 0) }
pub fn Entry.counted_in_letters(self) -> Count { min(@amended?.unopened else @mailed, @counted()) }

pub data Receipt { items: Map<Text, Entry>, recalled: Bool = false }

pub data Player {
  slots: Count,
  inventory: List<Lot>,
  mailbox: List<Letter> = [],
  spent: Map<Text, Spent> = Map(),       // the game's count of all that has ever left, by item
  receipts: Map<Text, Receipt> = Map(),  // by campaign
  rest: json.Unknown = json.Unknown.empty(),
}

// A player as the game writes one. `mailbox` and `spent` may be null, but `receipts` mustn't be.
data PlayerFile {
  slots: Count,
  inventory: List<Lot>,
  mailbox: List<Letter>? = [],
  spent: Map<Text, Spent>? = Map(),
  receipts: Map<Text, Receipt> = Map(),
  rest: json.Unknown = json.Unknown.empty(),
}

PlayerFile is Json { is_saved = true }

pub fn parse(contents: [u8]) -> Player {
  PlayerFile { slots, inventory, mailbox, spent, receipts, rest } =
    json.decode_saved<PlayerFile>(surrogates.hide(contents))
  Player { slots, inventory, mailbox: mailbox else [], spent: spent else Map(), receipts, rest }
}

pub fn Player.file_text(self) -> Text {
  Player { slots, inventory, mailbox, spent, receipts, rest } = self
  written = json.encode(PlayerFile { slots, inventory, mailbox, spent, receipts, rest })
  surrogates.restore(json.pretty(written)) + "\n"
}

// How many of the item the player has, in ordinary stacks and letters together.
pub spec fn held(player: Player, item: Str) -> Int {
  count_ordinary(player.inventory, item) + count_mailed(player.mailbox, item)
}

pub spec fn spent_count(player: Player, item: Str) -> Int { player.spent.get(item) else 0 }

pub fn Player.spent_of(self, item: Str) -> Spent { @spent.get(item) else 0 }

// What the player would hold if no campaign had given or taken anything. So only play changes it.
// It's negative if they've used more than they had of their own.
pub spec fn own_count(player: Player, item: Str) -> Int {
  held(player, item) - player.receipts.values().sum(receipt => not_taken_back(receipt, item))
}

spec fn not_taken_back(receipt: Receipt, item: Str) -> Int {
  if receipt.items.get(item) is some(entry) { entry.given - entry.taken_back } else { 0 }
}

pub fn Player.own(self, item: Str) -> Balance {
  claim result == own_count(self, item)

  from_campaigns = @receipts.values().sum(receipt => receipt.had(item))
  stacks.total_ordinary(@inventory, item) + letters.total(@mailbox, item) - from_campaigns
}

pub fn Receipt.had(self, item: Str) -> Count { @items.get(item)?.had() else 0 }
pub fn Receipt.due(self, item: Str) -> Count { @items.get(item)?.due() else 0 }
