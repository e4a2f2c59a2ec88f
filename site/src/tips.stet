// Shows the tip of a chart's mark, for the pointer or for Tab.
import widgets/floating
import widgets/tooltips

// Each mark among `children` has the class "mark", and its tip in `data-tip`.
pub view FigureWithTips(children: view(), ...figure) {
  var lost_tip: Text? = none

  // Tooltips gives up at any scroll, even the one that brings a focused mark into view. So if its
  // tip hasn't come after its usual delay, this shows one in its place.
  action stand_in_for_tip() {
    restart if running

    await sleep(400ms)
    (tip, _) = Window.find(".mark:focus", "data-tip").first() else return
    is_showing = Window.find("[role=tooltip]", "").any(((text, _)) => text == tip)
    if is_showing or Window.find(".mark:focus-visible", "").is_empty() { return }

    @lost_tip = tip
    _ = await Window.wait_for_input(takes_escape: true)
    @lost_tip = none
  }

  fn hide_lost_tip() {
    stand_in_for_tip.stop()
    @lost_tip = none
  }

  <figure ... on.focusin={stand_in_for_tip()} on.focusout={hide_lost_tip()}>
    children()
    <tooltips.Tooltips/>
    if @lost_tip is some(tip) {
      <floating.Panel
        id="lost-tip"
        anchor={:element(".mark:focus")}
        placement={floating.Placement { align: :center }}
      >
        <div role="tooltip">{tip}</div>
      </floating.Panel>
    }
  </figure>
}
