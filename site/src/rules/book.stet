// All that the page remembers: the bakers who share this browser, and their rivals from links.
import json { Json }
import unicode
import ./baker { Baker, Name }
import ./rival { Rival }

pub data Book {
  bakers: List<Baker> = [Baker { name: "Baker" }],
  current: Int = 0,
  rivals: List<Rival> = [],
} where 0 <= current < bakers.size

pub Book is Json

fn is_same_name(a: Name, b: Name) -> Bool { a == b or unicode.name_key(a) == unicode.name_key(b) }

// A saved book may have two spellings of a name, and each has to find its own baker.
fn Book.find(self, name: Name) -> Int? {
  if @bakers.find_where(baker => baker.name == name) is some(index) { return index }
  @bakers.find_where(baker => is_same_name(baker.name, name))
}

// Returns false if another baker here has that name.
pub fn Book.rename(edit self, name: Name) -> Bool {
  claim @bakers.size == old @bakers.size and @current == old @current and @rivals == old @rivals
  claim if result { @bakers[@current].name == name } else { identical(self, old self) }

  // Everyone keeps what they've served, and nobody else is renamed.
  claim every index, baker in old @bakers {
    identical(@bakers[index].baskets, baker.baskets)
      and (index == @current or @bakers[index].name == baker.name)
  }

  // Only another baker's name is refused.
  claim result
    or any index, baker in @bakers { index != @current and is_same_name(baker.name, name) }

  if @find(name) is some(index) and index != @current { return false }
  @bakers[@current].name = name
  true
}

// Hands the knife to the baker with this name, who may be new.
pub fn Book.pass_knife(edit self, name: Name) {
  claim is_same_name(@bakers[@current].name, name) and @rivals == old @rivals

  // Nobody's scores change hands, and only a new name starts afresh.
  claim if (old @bakers).any(baker => is_same_name(baker.name, name)) {
    identical(@bakers, old @bakers)
  } else {
    identical(@bakers[..@bakers.size - 1], old @bakers) and @bakers[@current].baskets.is_empty()
  }

  if @find(name) is some(index) {
    @current = index
  } else {
    @bakers.push(Baker { name })
    @current = @bakers.size - 1
  }
}

// Opening a link again, or opening one's own, doesn't add a rival.
pub fn Book.welcome(edit self, rival: Rival) {
  // A link can't change anything of the bakers', or push out a rival who cut differently.
  claim identical(@bakers, old @bakers) and @current == old @current
  claim every known in old @rivals {
    @rivals.has(known) or (known.code == rival.code and known.loaves == rival.loaves)
  }

  claim every listed in @rivals { listed == rival or (old @rivals).has(listed) }
  claim @rivals.has(rival) or @bakers.any(baker => baker.loaves(rival.code) == rival.loaves)

  if @bakers.any(baker => baker.loaves(rival.code) == rival.loaves) { return }
  @rivals.retain(known => known.code != rival.code or known.loaves != rival.loaves)
  @rivals.push(rival)
}
