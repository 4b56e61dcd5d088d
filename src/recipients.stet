// Who is mailed about a change.
import server/members { Member }
import ./roles { Role }

spec fn can_act_as(person: Member, role: Role) -> Bool {
  not person.disabled and not person.invited and roles.with_rank(person.role) == role
}

fn with_role(everyone: [Member], role: Role) -> List<Member> {
  everyone.filter(it => not it.disabled and not it.invited and roles.with_rank(it.role) == role)
}

// Returns the change's developer, or those who stand in if they've left or have another role.
pub fn looking_after(everyone: [Member], owner_id: Str) -> List<Member> {
  spec has_owner = any it in everyone { it.id == owner_id and can_act_as(it, :developer) }
  spec has_developer = any it in everyone { can_act_as(it, :developer) }
  claim every person in result {
    everyone.has(person) and not person.disabled and not person.invited
  }

  claim every person in everyone {
    result.has(person)
      == if has_developer {
        can_act_as(person, :developer) and (person.id == owner_id or not has_owner)
      } else {
        can_act_as(person, :manager)
      }
  }

  // The mail reaches someone who can move the change, or failing that, who can invite them.
  claim if has_developer {
    any it in result { can_act_as(it, :developer) }
  }

  claim if everyone.any(it => can_act_as(it, :manager)) { not result.is_empty() }

  developers = with_role(everyone, :developer)
  if developers.is_empty() { return with_role(everyone, :manager) }
  owner = developers.filter(it => it.id == owner_id)
  if owner.is_empty() { developers } else { owner }
}
