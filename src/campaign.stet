// A campaign's terms, and the gift that they give for some lost playing time.
import json { Json }
import ./stacks { Count, PositiveCount }
import ./surrogates

// An id becomes part of a file's name, which has at most 255 bytes.
pub type CampaignId = Text
  where 1 <= it.size <= 200 and it.bytes.all(byte => is_id_byte(byte)),
    "must be 1 to 200 lower-case letters, digits, - or _"

fn is_id_byte(byte: u8) -> Bool { byte is 'a'..='z' | '0'..='9' | '-' | '_' }

// This is nearly two centuries, and keeps its product with a Count inside an Int.
pub type Minutes = Int where 0 <= it <= 100_000_000

pub data Reward { per_hour: PositiveCount, max: PositiveCount, stack_limit: PositiveCount }
pub type Rewards = Map<Text, Reward> where not it.is_empty(), "needs at least one item"
pub data Campaign { id: CampaignId, minimum_minutes: Minutes = 1, rewards: Rewards }

pub Campaign is Json

// The part of a gift that's one item.
pub data Portion { count: Count, stack_limit: PositiveCount }
pub type Gift = Map<Text, Portion>

// An unknown field is refused, since it may be a misspelled term.
pub fn parse(contents: [u8]) -> Campaign {
  // No table could show such an item's name.
  if json.has_lone_surrogate(contents) {
    fail json.Error { path: "", reason: "has half a surrogate pair in a name" }
  }

  json.decode_strict<Campaign>(surrogates.hide(contents))
}

// A part of an item is rounded up, in the player's favor.
pub fn Reward.count_for(self, lost: Minutes) -> Count {
  claim result == min(@max, (@per_hour * lost).ceil_div(60))

  // Nobody who lost time gets nothing, and nobody gets over the maximum.
  claim (lost == 0 or result >= 1) and result <= @max

  min(@max, (@per_hour * lost + 59) / 60)
}

pub proof fn losing_more_never_pays_less(reward: Reward, less: Minutes, more: Minutes) {
  require less <= more

  claim reward.count_for(less) <= reward.count_for(more)
}

// Returns none for a player who isn't eligible.
pub fn Campaign.gift_for(self, lost: Minutes) -> Gift? {
  claim (result is not none) == (lost > 0 and lost >= @minimum_minutes)
  claim if result is some(gift) {
    every item: Text {
      gift.get(item) == @rewards.get(item)
        .map(reward => Portion { count: reward.count_for(lost), stack_limit: reward.stack_limit })
    }
  }

  if lost == 0 or lost < @minimum_minutes { return none }
  var gift = Map<Text, Portion>()
  for item, reward in @rewards {
    gift[item] = Portion { count: reward.count_for(lost), stack_limit: reward.stack_limit }
  }

  gift
}

// A player who isn't eligible is due an empty gift.
pub fn Campaign.due_for(self, lost: Minutes) -> Gift {
  claim if lost > 0 and lost >= @minimum_minutes {
    identical(@gift_for(lost), result)
  } else {
    result.is_empty()
  }

  @gift_for(lost) else Map()
}
