trigger push     branch=main
trigger release  tag=v1.0

job build
  when branch == main
  output dist/app

job publish
  when tag matches v*
  after build
  input dist/app
