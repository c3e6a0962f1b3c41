# A pipeline that passes on every push, and goes wrong at night and on release day.
trigger push     branch=main
trigger nightly  branch=main
trigger release  tag=v2.0.0

template every-platform
  matrix os = linux windows
  matrix arch = x64 arm64
  exclude os=windows arch=arm64

job build
  extends every-platform
  output dist/app-{os}-{arch}

job manual
  when branch != ""
  output dist/manual.pdf

job test
  extends every-platform
  needs build[os={os}, arch={arch}]
  input dist/app-{os}-{arch}

job fuzz
  when trigger == nightly
  output dist/app-linux-x64

job announce
  when tag matches v*
  needs manual

job publish
  when tag matches v*
  needs build test[os=linux]
  after manual
  input dist/app-linux-x64 dist/app-windows-x64 dist/manual.pdf
  tested-by test
