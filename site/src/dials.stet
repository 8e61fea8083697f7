import browser
import widgets/range_slider { Range }
import ./fingers
import ./on_show
import ./recipe { Blend, Mineral, Notch, Property, Recipe, top_notch }

pub view Dials(on.turn: Recipe) {
  // A parameter would be out of date for the second of two dials that are turned at once.
  live dials = on_show.dials

  <fieldset
    class="dials"
    aria-label="Dials"
    disabled={on_show.stage == :looking}
    on.mount={fingers.watch(element)}
  >
    <Dial
      property={:size}
      notch={@dials.size}
      low="Fine"
      high="Coarse"
      on.turn={on.turn(Recipe { ..@dials, size: value })}
    />
    <Dial
      property={:variety}
      notch={@dials.variety}
      low="All one size"
      high="Jumbled"
      on.turn={on.turn(Recipe { ..@dials, variety: value })}
    />
    <Dial
      property={:roundness}
      notch={@dials.roundness}
      low="Jagged"
      high="Smooth"
      on.turn={on.turn(Recipe { ..@dials, roundness: value })}
    />
    <BlendDial blend={@dials.blend} on.turn={on.turn(Recipe { ..@dials, blend: value })}/>
  </fieldset>
}

view Dial(property: Property, notch: Notch, low: Str, high: Str, on.turn: Notch) {
  <div class="dial">
    <label for="dial-{property.name}">{property.label}</label>
    <input
      id="dial-{property.name}"
      type="range"
      min="0"
      max={top_notch}
      autofocus={property == :size and on_show.stage == :mixing}
      value={notch}
      on.input={on.turn(value)}
    />
    <div class="ends"><span>{low}</span><span>{high}</span></div>
  </div>
}

// The two thumbs cut one bar into coral, shell and rock.
view BlendDial(blend: Blend, on.turn: Blend) {
  var cuts = Range { low: blend.coral, high: blend.coral + blend.shell }

  <div class="dial" on.input={on.turn(Blend { coral: @cuts.low, shell: @cuts.high - @cuts.low })}>
    <span>{Property.ingredients.label}</span>
    <range_slider.Slider
      class="blend"
      style.--coral-ends="{100 * @cuts.low / top_notch}%"
      style.--rock-begins="{100 * @cuts.high / top_notch}%"
      aria-label="Ingredients"
      low_label="Where coral ends"
      high_label="Where rock begins"
      min={0}
      max={top_notch}
      value={edit @cuts}
    />
    <div class="ends">
      for mineral in Mineral.all {
        <span class="swatch of-{mineral.name}">
          "{mineral.label} {100 * blend.share(mineral) / top_notch}%"
        </span>
      }
    </div>
  </div>
}
