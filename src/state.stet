// The stored titles and deals. Only this module can change them, and its parts are in state/.
part state/changes, state/holders, state/rules, state/titles

import server/saved_state
import server/store
import ./amendments { Amendment }
import ./deals { Action, Deal, Ref, Status }
import ./grants { any_clash, Grants }
import ./names { look_of, title_key }
import ./terms { Terms }

pub data Title { name: Text }

// This isn't unique, since old data may have twins, which are separate titles that look alike.
pub data TitleIndexes { look: store.Index<Text> }

pub TitleIndexes is store.Indexes<Text, Title> {
  fn add_keys(edit self, _key: Text, title: Title) { @look.add(look_of(title.name)) }
}

// Only the deals that stand are found by their title.
pub data DealIndexes { title: store.Index<Text>, expires: store.Due }

pub DealIndexes is store.Indexes<Ref, Deal> {
  fn add_keys(edit self, _ref: Ref, deal: Deal) {
    if deal.stands() { @title.add(deal.title) }
    @expires.add(deal.status.deadline())
  }
}

// Why a request changed nothing.
pub type Refusal =
  | in_the_way(wanted: Grants, blockers: List<(Ref, Deal)>)
  | unknown_title(Text)
  | blank_title
  | unclear_title(twins: List<Title>)
  | unknown_ref
  | ref_in_use
  | wrong_status(Status)
  | stale_revision(current: Int)
  | title_full

pub type State {
  // by `title_key`
  pub readonly titles: store.Table<Text, Title, store.InMemory, TitleIndexes> = store.Table(),
  pub readonly deals: store.Table<Ref, Deal, store.InMemory, DealIndexes> = store.Table(),
}

pub State is store.Tables

pub const database = saved_state.Database<State>.new()
