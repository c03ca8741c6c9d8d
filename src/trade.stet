// What a supplier deals in, as it's saved. Trades only help a purchaser to pick suppliers.
import server/store

pub type TradeName = Text where 1 <= it.char_count() <= 40

// A row's key is the supplier's id, and then the name's `unicode.name_key`.
pub data TradeIndexes { trade: store.Index<Text> }

pub TradeIndexes is store.Indexes<(Text, Text), TradeName> {
  fn add_keys(edit self, key: (Text, Text), _name: TradeName) { @trade.add(key.1) }
}
