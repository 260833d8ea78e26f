// What a binding knows about one endpoint, and the decision to write to it. Everything here is in
// the endpoint's own form, so this module never sees the shared value or a conversion.

// What the endpoint holds, as far as the binding can tell.
pub type Content<Form: Equal + Copy + Owned> =
  | unknown
  | entered(Form)  // Its own input, which began the current change.
  | rejected       // Its own input, which failed to convert.
  | showing(Form)

pub type Mirror<Form: Equal + Copy + Owned> {
  // The current value, in this endpoint's form.
  pub readonly wanted: Form,
  pub readonly content: Content<Form> = :unknown,
  pub readonly has_focus: Bool = false,
}

pub fn Mirror.new(take wanted: Form) -> Mirror<Form> { Mirror { wanted } }

// Begins a change that came from somewhere else.
pub fn Mirror.follow(edit self, take wanted: Form) {
  @wanted = wanted
  match @content {
    :entered(form) => @content = :showing(form)
    :rejected => if not @has_focus { @content = :unknown }
    :unknown | :showing(_) => {}
  }
}

// Records that the current change began with this input.
pub fn Mirror.enter(edit self, take input: Form) { @content = :entered(input) }

pub fn Mirror.reject(edit self) { @content = :rejected }

pub fn Mirror.set_focus(edit self, has_focus: Bool) { @has_focus = has_focus }

// Whether a write is needed to bring the endpoint in step.
pub fn Mirror.is_behind(self) -> Bool {
  match @content {
    :unknown => true
    :entered(_) | :rejected => false
    :showing(form) => form != @wanted
  }
}

pub fn Mirror.is_due(self) -> Bool { @is_behind() and not @has_focus }

// Records that the wanted form is being sent.
pub fn Mirror.write(edit self) { @content = :showing(@wanted) }
