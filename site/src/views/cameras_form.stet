// Where the cameras stand, and how much of a face they may miss.
import icons { Icon }
import ../rules/edits
import ../rules/setup { Camera, max_cameras }
import ../rules/wording { camera_letter }
import ../session { change }
import ./field { Field }

pub view CamerasForm() {
  live cameras = session.current.cameras

  <p class="note">
    "Measure in cm from the center line, the stage's front edge and its floor. "
    "To the audience's left is negative."
  </p>
  for at, camera in @cameras key at { <CameraFields at={at} camera={camera}/> }
  <button
    disabled={@cameras.size == max_cameras}
    on.click={change(it => edits.add_camera(edit it))}
  >
    <Icon name={icons.plus}/>"Add a camera"
  </button>
  <Field label="Allow part of a face to be hidden" unit="%" hint="At 0, even a sliver fails.">
    <input
      type="number"
      aria-label="Allow part of a face to be hidden"
      value={session.current.allowance}
      on.change={change(it => it.allowance = value)}
    />
  </Field>
}

view CameraFields(at: Size, camera: Camera) {
  live letter = camera_letter(at)

  <div class="camera-row fields camera-{at}">
    <span class="lens">{@letter}</span>
    <Field label="Sideways">
      <input
        type="number"
        aria-label="Camera {@letter} sideways"
        value={camera.offset}
        on.change={change(it => it.cameras[at].offset = value)}
      />
    </Field>
    <Field label="Distance">
      <input
        type="number"
        aria-label="Camera {@letter} distance"
        value={camera.distance}
        on.change={change(it => it.cameras[at].distance = value)}
      />
    </Field>
    <Field label="Height">
      <input
        type="number"
        aria-label="Camera {@letter} height"
        value={camera.height}
        on.change={change(it => it.cameras[at].height = value)}
      />
    </Field>
    <button
      class="ghost icon small"
      aria-label="Remove camera {@letter}"
      disabled={session.current.cameras.size == 1}
      on.click={change(it => edits.remove_camera(edit it, at))}
    >
      <Icon name={icons.x}/>
    </button>
  </div>
}
