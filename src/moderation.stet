// A moderator's rulings, and what they withhold. They're kept beside the comments and change none,
// so a ruling can always be undone, and nothing that a site is told depends on one.
part of state

pub type Policy = open | held | blocked

pub type Ruling = hide(CommentId) | unhide(CommentId) | policy(Site, Policy)

// Returns false if things already stood so.
pub fn State.rule(edit self, _permission: MayModerate, ruling: Ruling) -> Bool {
  // **Sites carry on.** Statuses, wants and quotas are worked out from just these two tables.
  claim identical(@comments, old @comments) and identical(@wanted, old @wanted)

  // **Rulings.** Each does what it says, and nothing else.
  claim every id: CommentId {
    @hidden.has(id) == (ruling == :hide(id) or ((old @hidden).has(id) and ruling != :unhide(id)))
  }

  claim every site: Site {
    @policy_of(site)
      == if ruling is :policy(named, policy) and named == site {
        policy
      } else {
        (old self).policy_of(site)
      }
  }

  claim result == not (old self).stands(ruling)
  claim if not result { identical(self, old self) }

  if @stands(ruling) { return false }
  match ruling {
    :hide(id) => @hidden.put(id, ())
    :unhide(id) => @hidden.remove(id)
    :policy(site, :open) => @policies.remove(site)
    :policy(site, policy) => @policies.put(site, policy)
  }

  true
}

fn State.stands(self, ruling: Ruling) -> Bool {
  match ruling {
    :hide(id) => @hidden.has(id)
    :unhide(id) => not @hidden.has(id)
    :policy(site, policy) => @policy_of(site) == policy
  }
}

pub fn State.policy_of(self, site: Site) -> Policy { @policies.get(site) else :open }

// ## What's withheld

pub type Reason = hidden | blocked | held

// This goes by the rulings alone, so the comment may be deleted, or may not have arrived.
pub fn State.reason_to_withhold(self, id: CommentId) -> Reason? {
  if @hidden.has(id) { return :hidden }
  match @policy_of(id.site) {
    :blocked => :blocked
    :held => :held
    :open => none
  }
}

// Whether a comment is deleted or withheld, which a thread doesn't tell apart.
pub fn State.is_removed(self, id: CommentId) -> Bool {
  claim result
    == (@comments.row(id) is some(:deleted(_))
      or @hidden.has(id)
      or @policy_of(id.site) is not :open)

  @is_deleted(id) or @reason_to_withhold(id) is not none
}

// Returns the first comments after that id which are withheld for this reason, in order.
pub fn State.withheld(self, why: Reason, after: CommentId?, limit: Size) -> List<CommentId> {
  var found = List<CommentId>()
  for row in @comments.all().after(after) {
    if found.size == limit { break }
    id = row.key()
    if @reason_to_withhold(id) == why and row.read(comment => comment is :live(some(_), _)) {
      found.push(id)
    }
  }

  found
}
