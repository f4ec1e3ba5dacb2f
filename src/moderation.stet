// A moderator's rulings, and what they withhold. They're kept beside the comments and change none,
// so a ruling can always be undone, and nothing that a site is told depends on one.
part of state

pub type Policy = open | held | blocked

pub type Ruling =
  | hide(CommentId)
  | unhide(CommentId)
  | policy(Site, Policy)
  | approve(id: CommentId, version: Text)

// The version that was approved isn't the comment's current one.
pub data Stale {}

// Returns false if things already stood so.
pub fn State.rule(edit self, _permission: MayModerate, ruling: Ruling) -> Bool {
  // **Sites carry on.** Statuses, wants and quotas are worked out from just these two tables.
  claim identical(@comments, old @comments) and identical(@wanted, old @wanted)

  // **Rulings.** Each does what it says, and nothing else.
  claim every id: CommentId {
    @hidden.has(id) == (ruling == :hide(id) or ((old @hidden).has(id) and ruling != :unhide(id)))
  }

  claim every site: Site {
    @policy_of(site)
      == if ruling is :policy(named, policy) and named == site {
        policy
      } else {
        (old self).policy_of(site)
      }
  }

  claim every id: CommentId {
    @approved.has(id)
      == ((old @approved).has(id) or (succeeds and ruling is :approve(named, _) and named == id))
  }

  // **Approval.** Only an approval is ever refused, and just if it isn't of what would be shown.
  claim fails
    == (ruling is :approve(id, version)
      and not ((old self).appearance_of(id) is some(now) and version_of(id, now) == version))

  claim if succeeds { result == not (old self).stands(ruling) }
  claim if fails or not result { identical(self, old self) }

  if ruling is :approve(id, version) and @current_version(id) != version { fail Stale {} }
  if @stands(ruling) { return false }
  match ruling {
    :hide(id) => @hidden.put(id, ())
    :unhide(id) => @hidden.remove(id)
    :policy(site, policy) => @policies.put(site, policy)
    :approve(id, _) => @approved.put(id, ())
  }

  true
}

fn State.stands(self, ruling: Ruling) -> Bool {
  match ruling {
    :hide(id) => @hidden.has(id)
    :unhide(id) => not @hidden.has(id)
    :policy(site, policy) => @policy_of(site) == policy
    :approve(id, _) => @approved.has(id)
  }
}

fn State.current_version(self, id: CommentId) -> Text? {
  version_of(id, try @comments.get(id)?.appearance())
}

// The claims read a row for themselves, so that they'd catch a slip in `Comment.appearance`.
pub spec fn State.appearance_of(self, id: CommentId) -> Appearance? {
  some(:live(some(original), latest)) = @comments.row(id) else return none
  body = latest?.body else original.body
  content = Content { author: original.author, body, revision: latest?.number }
  Appearance { place: original.place, content }
}

pub fn State.policy_of(self, site: Site) -> Policy { @policies.get(site) else :open }

// Returns the sites that aren't open, in order.
pub fn State.restricted_sites(self) -> List<(Site, Policy)> {
  @policies.all().to_list().filter(((_, policy)) => policy is not :open)
}

// ## What's withheld

pub type Reason = hidden | blocked | held

// This goes by the rulings alone, so the comment may be deleted, or may not have arrived.
pub fn State.reason_to_withhold(self, id: CommentId) -> Reason? {
  if @hidden.has(id) { return :hidden }
  match @policy_of(id.site) {
    :blocked => :blocked
    :held if not @approved.has(id) => :held
    :held | :open => none
  }
}

// Whether a comment is deleted or withheld, which a thread doesn't tell apart.
pub fn State.is_removed(self, id: CommentId) -> Bool {
  claim result
    == (@comments.row(id) is some(:deleted(_))
      or @hidden.has(id)
      or @policy_of(id.site) is :blocked
      or (@policy_of(id.site) is :held and not @approved.has(id)))

  @is_deleted(id) or @reason_to_withhold(id) is not none
}

// The first reason that applies, to a comment whose original has arrived and that isn't deleted.
spec fn State.is_withheld_for(self, id: CommentId, why: Reason) -> Bool {
  policy = @policies.row(id.site)
  @comments.row(id) is some(:live(some(_), _)) and match why {
    :hidden => @hidden.has(id)
    :blocked => not @hidden.has(id) and policy == :blocked
    :held => not @hidden.has(id) and policy == :held and not @approved.has(id)
  }
}

// Returns the first comments after that id which are withheld for this reason, in order.
pub fn State.withheld(self, why: Reason, after: CommentId?, limit: Size) -> List<CommentId> {
  // **Lists.** It has only comments that are withheld for that reason, in order.
  claim every id in result { @is_withheld_for(id, why) }
  claim every j in 0..result.size {
    every i in 0..j { result[i] < result[j] }
  }

  // The first page skips none. That the later pages skip none is only tested.
  claim every id: CommentId {
    if after is none and @is_withheld_for(id, why) {
      result.has(id) or (result.size == limit and every listed in result { listed < id })
    }
  }

  var found = List<CommentId>()
  for row in @comments.all().after(after) {
    if found.size == limit { break }
    id = row.key()
    if @reason_to_withhold(id) == why and row.read(comment => comment is :live(some(_), _)) {
      found.push(id)
    }
  }

  found
}
