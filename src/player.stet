// A player's file. Each `rest` keeps the fields that only the game knows.
import json { Json }
import ./letters { Letter, count_mailed }
import ./stacks { Count, Lot, count_ordinary }

pub type Spent = Int where it >= 0
pub type Balance = Int where -1_000_000_000_000_000_000 <= it <= 1_000_000_000_000_000_000

// What a campaign gave of one item, and what a recall needs to tell how much of it remains.
pub data Entry {
  given: Count,
  mailed: Count,
  own_before: Balance,  // `Player.own` at the time of the gift
  spent_before: Spent,
  taken_back: Count = 0,
} where mailed <= given and taken_back <= given

pub data Receipt { items: Map<Text, Entry>, recalled: Bool = false }

pub data Player {
  slots: Count,
  inventory: List<Lot>,
  mailbox: List<Letter> = [],
  spent: Map<Text, Spent> = Map(),       // the game's count of all that has ever left, by item
  receipts: Map<Text, Receipt> = Map(),  // by campaign
  rest: json.Unknown = json.Unknown.empty(),
}

// A player as the game writes one. `mailbox` and `spent` may be null, but `receipts` mustn't be.
data PlayerFile {
  slots: Count,
  inventory: List<Lot>,
  mailbox: List<Letter>? = [],
  spent: Map<Text, Spent>? = Map(),
  receipts: Map<Text, Receipt> = Map(),
  rest: json.Unknown = json.Unknown.empty(),
}

PlayerFile is Json { is_saved = true }

pub fn parse(contents: [u8]) -> Player {
  PlayerFile { slots, inventory, mailbox, spent, receipts, rest } =
    json.decode_saved<PlayerFile>(contents)
  Player { slots, inventory, mailbox: mailbox else [], spent: spent else Map(), receipts, rest }
}

pub fn Player.file_text(self) -> Text {
  Player { slots, inventory, mailbox, spent, receipts, rest } = self
  json.pretty(json.encode(PlayerFile { slots, inventory, mailbox, spent, receipts, rest })) + "\n"
}

// How many of the item the player has, in ordinary stacks and letters together.
pub spec fn held(player: Player, item: Str) -> Int {
  count_ordinary(player.inventory, item) + count_mailed(player.mailbox, item)
}

pub spec fn spent_count(player: Player, item: Str) -> Int { player.spent.get(item) else 0 }

pub fn Player.spent_of(self, item: Str) -> Spent { @spent.get(item) else 0 }

// What the player would hold if no campaign had given or taken anything. So only play changes it.
// It's negative if they've used more than they had of their own.
pub spec fn own_count(player: Player, item: Str) -> Int {
  held(player, item) - player.receipts.values().sum(receipt => not_taken_back(receipt, item))
}

spec fn not_taken_back(receipt: Receipt, item: Str) -> Int {
  if receipt.items.get(item) is some(entry) { entry.given - entry.taken_back } else { 0 }
}

pub fn Player.own(self, item: Str) -> Balance {
  claim result == own_count(self, item)

  from_campaigns = @receipts.values().sum(receipt => receipt.net_gift(item))
  stacks.total_ordinary(@inventory, item) + letters.total(@mailbox, item) - from_campaigns
}

fn Receipt.net_gift(self, item: Str) -> Count {
  entry = @items.get(item) else return 0
  entry.given - entry.taken_back
}
