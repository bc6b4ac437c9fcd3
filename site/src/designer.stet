import /share/byline { parts_of }

// The name has a box of its own, so nothing in it can cover the number, move it or look like it.
pub view Designer(byline: Str) {
  live parts = parts_of(byline)

  <span class="designer" dir="ltr">
    <Name name={@parts.0}/>" "<span class="designer-number">"#{@parts.1}"</span>
  </span>
}

pub view Name(name: Str) { <span class="name" dir="auto">{name}</span> }
