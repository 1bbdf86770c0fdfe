import widgets/toasts

var showing = Set<Text>()

// A warning stays until she dismisses it, and isn't repeated meanwhile.
pub action show(text: Text) {
  overlap if running

  if @showing.has(text) { return }
  @showing.add(text)
  _ = await toasts.show_with_button(text, "OK", kind: :warning, duration: 0s)
  _ = @showing.swap_remove(text)
}
