// Small pieces that several views share.
import ../rules/figures
import ../rules/names

// The library's prefix is drawn faintly, so that the eye lands on the function.
pub view FunctionName(name: Str) {
  (library, rest) = names.split_name(name)

  <span class="function-name" title={name}><span class="library">{library}</span>{rest}</span>
}

pub view Share(part: Int, whole: Int) {
  <span class="figure share" style.--share="{figures.percent(part, whole)}%">
    {figures.share(part, whole)}
  </span>
}
