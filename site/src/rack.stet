// The study's samples, in a row above the board.
import ./analysis
import ./carrying
import ./parts { Letter, PauseMark }
import ./study

pub view Rack() {
  <div class="rack" role="group" aria-label="Samples">
    for sample in study.setup.samples {
      <button
        class="vial plain"
        aria-pressed={analysis.kept_cell == :total(sample.id)}
        on.pointerdown={carrying.begin(:rack(sample.id), event)}
        on.click={analysis.toggle_kept(:total(sample.id))}
      >
        <Letter sample={sample.id}/>
        <span>{sample.name}</span>
        if sample.is_heavy { <PauseMark/> }
      </button>
    }
  </div>
}

pub view CarriedSample() {
  sample = carrying.sample else return

  <div class="vial carried" style.left="{carrying.pointer.x}px" style.top="{carrying.pointer.y}px">
    <Letter sample={sample}/>
    <span>{study.setup.sample_name(sample)}</span>
  </div>
}
