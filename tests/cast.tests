// The setup and the helpers that the tests share.
import handles { Grant, Handle, HandleTable, Holder, Right, Rights }

// Four holders, in the order that they were added. The host has inserted "draft", as its number 1,
// and the others have nothing yet.
pub data Cast {
  host: Holder<Text>,
  plugin: Holder<Text>,
  helper: Holder<Text>,
  newcomer: Holder<Text>,
  draft: Handle<Text>,
}

pub fn set_up(edit documents: HandleTable<Text>) -> Cast {
  host = documents.add_holder()
  plugin = documents.add_holder()
  helper = documents.add_holder()
  newcomer = documents.add_holder()
  Cast { host, plugin, helper, newcomer, draft: documents.insert(host, "draft") }
}

pub fn counts(documents: HandleTable<Text>, holders: [Holder<Text>]) -> List<Int> {
  holders.map(holder => Int(documents.handle_count(holder)))
}

pub fn only(list: [Right]) -> Grant { :only(Rights.of(list)) }
