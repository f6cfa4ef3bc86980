// The controls beside the stage.
import icons { Icon }
import ./ideas { Idea }
import ./playground
import ./salon
import ./style { Dye, Skin }
import ./tools { Tool }

pub view Styling() {
  live is_bald = salon.current.locks.is_empty()

  <fieldset class="step" disabled={not playground.child.is_settled()}>
    <legend><span class="step-number">"1"</span>"Style the hair"</legend>
    <Tools/>
    <Dyes/>
    <Skins/>
    <Ideas/>
    <div class="edits">
      <button class="ghost small" disabled={@is_bald} on.click={salon.flip()}>
        <Icon name={icons.arrow_left_right}/>"Flip"
      </button>
      <button
        class="ghost small"
        disabled={not salon.history.can_undo()}
        on.click={salon.go_back()}
      >
        <Icon name={icons.undo_2}/>"Undo"
      </button>
      <button
        class="ghost small"
        disabled={not salon.history.can_redo()}
        on.click={salon.go_forward()}
      >
        <Icon name={icons.redo_2}/>"Redo"
      </button>
      <button class="ghost small" disabled={@is_bald} on.click={salon.start_over()}>
        <Icon name={icons.rotate_ccw}/>"Start over"
      </button>
    </div>
  </fieldset>
}

view Tools() {
  <div class="tools" role="group" aria-label="Tool">
    for tool in Tool.all {
      <button class="plain" aria-pressed={tool == salon.tool} on.click={salon.choose_tool(tool)}>
        match tool {
          :draw => <Icon name={icons.pencil}/>
          :cut => <Icon name={icons.scissors}/>
          :tie => <Icon name={icons.ribbon}/>
          :braid => <Icon name={icons.wheat}/>
          :remove => <Icon name={icons.eraser}/>
        }
        {tool.label}
      </button>
    }
  </div>
}

view Dyes() {
  <div class="choices" role="group" aria-label="Hair color">
    <p>
      "Color for the next lock"
      <button
        class="link"
        disabled={salon.current.locks.all(lock => lock.dye == salon.dye)}
        on.click={salon.dye_all()}
      >
        "Dye it all"
      </button>
    </p>
    <div class="swatches">
      for dye in Dye.all {
        <button
          class="plain swatch"
          aria-label="{dye.label} hair"
          aria-pressed={dye == salon.dye}
          style.background-color="hsl({dye.hue} {dye.saturation}% {dye.lightness}%)"
          on.click={salon.choose_dye(dye)}
        ></button>
      }
    </div>
  </div>
}

view Skins() {
  <div class="swatches skins" role="group" aria-label="Skin">
    <p>"Skin"</p>
    for skin in Skin.all {
      <button
        class="plain swatch"
        aria-label="{skin.label} skin"
        aria-pressed={skin == salon.current.skin}
        style.background-color={skin.color}
        on.click={salon.choose_skin(skin)}
      ></button>
    }
  </div>
}

view Ideas() {
  <div class="choices" role="group" aria-label="Ideas">
    <p>"Need an idea?"</p>
    <div class="ideas">
      for idea in Idea.all {
        <button on.click={salon.try_idea(idea)}>{idea.label}</button>
      }
    </div>
  </div>
}

// These buttons stay enabled during a trip, so that they keep the keyboard's focus for another go.
pub view Playing() {
  claim never uses Storage.set

  live trips = playground.child.trips
  live is_busy = not playground.child.is_standing()

  <fieldset class="step playing">
    <legend><span class="step-number">"2"</span>"Charge it up"</legend>
    <button class="big primary" aria-disabled={@is_busy} on.click={playground.slide()}>
      <Icon name={icons.wind}/>"Go down the slide"
    </button>
    <div class="static">
      for bolt in 0..6 {
        <span class="bolt" class.lit={bolt < @trips}><Icon name={icons.zap}/></span>
      }
      <output aria-label="Static">
        if @trips == 0 { "No static" } else { {@trips.with_noun("slide", "slides")} }
      </output>
    </div>
    <button
      class="big"
      disabled={@trips == 0}
      aria-disabled={@is_busy}
      on.click={playground.touch_railing()}
    >
      <Icon name={icons.hand}/>"Touch the railing"
    </button>
  </fieldset>
}
