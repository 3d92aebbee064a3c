main 0 | Engine::RunFrame
Engine::RunFrame 30 | Profile::Scope;Game::Update | Profile::Scope;Render::DrawFrame | Profile::Scope;UI::Update
WorkerThread 0 | Jobs::Run;std::invoke;Anim::Update | Jobs::Run;std::invoke;Physics::Step | Jobs::Run;std::invoke;Audio::Mix | Jobs::WaitForWork
Jobs::WaitForWork 40 | libc!pthread_cond_wait;libc!futex_wait
libc!futex_wait 1500
Game::Update 40 | Jobs::Run;std::invoke;AI::Think | Profile::Scope;Scene::UpdateNode | Script::Tick | Game::UpdateBoats
Game::UpdateBoats 90 | Game::SampleWaves | Game::ApplyBuoyancy | Game::SpawnWake
Game::SampleWaves 330 | libc!sinf
Game::ApplyBuoyancy 110 | Physics::AddForce
Game::SpawnWake 40 | Fx::Emit | Audio::PlayEvent
Game::OnContact 35 | Game::ApplyDamage | Audio::PlayEvent | Fx::Emit
Game::ApplyDamage 25 | Game::SendEvent
Game::SendEvent 20 | std::vector::push_back
Game::FindActor 45
Scene::UpdateNode 30 | Scene::UpdateTransform | Scene::UpdateBounds | Profile::Scope;Scene::TickComponents | Scene::UpdateNode
Scene::UpdateTransform 90 | Math::MulMatrix
Scene::UpdateBounds 40
Scene::TickComponents 20 | Game::TickDoor | Game::TickLamp | Game::TickCrate
Game::TickDoor 12
Game::TickLamp 16
Game::TickCrate 10
AI::Think 30 | AI::Sense | AI::TickSelector
AI::Sense 70 | Physics::Raycast | Game::FindActor
AI::TickSelector 14 | AI::CheckCondition | AI::TickSequence
AI::TickSequence 14 | AI::MoveTo | AI::PickTarget | AI::Bark | AI::TickSelector
AI::CheckCondition 18 | AI::ReadBlackboard
AI::ReadBlackboard 14
AI::MoveTo 16 | AI::FindPath
AI::FindPath 110 | std::priority_queue::pop
AI::PickTarget 22 | AI::ReadBlackboard
AI::Bark 8 | Audio::PlayEvent
Script::Tick 20 | lua!lua_pcall;lua!luaD_call;lua!luaV_execute
lua!luaV_execute 300 | lua!luaH_get | lua!luaC_step;lua!sweeplist | lua!luaD_precall;Script::Dispatch
lua!luaH_get 120
lua!sweeplist 90
Script::Dispatch 25 | Game::FindActor | Game::SendEvent | Anim::SetParameter | UI::SetText | Audio::PlayEvent
Render::DrawFrame 40 | Jobs::Run;std::invoke;Render::CullOctree | Profile::Scope;Render::ShadowPass | Profile::Scope;Render::OpaquePass | Profile::Scope;Render::WaterPass | Render::Present
Render::CullOctree 60 | Render::TestFrustum | Render::PickLod | Render::CullOctree
Render::TestFrustum 130
Render::PickLod 30
Render::ShadowPass 50 | Render::DrawMesh | Render::DrawSkinned
Render::OpaquePass 60 | Render::DrawMesh | Render::DrawSkinned | Render::DrawFoliage | Render::SortDraws
Render::WaterPass 50 | Render::DrawMesh | Fx::DrawParticles
Render::DrawMesh 60 | Render::BindMaterial | vulkan!vkCmdDrawIndexed
Render::DrawSkinned 40 | Render::BindMaterial | Render::UploadBones | vulkan!vkCmdDrawIndexed
Render::DrawFoliage 40 | Render::BindMaterial | vulkan!vkCmdDrawIndexed
Render::BindMaterial 25 | Render::SetUniform | Render::SetTexture | Render::FindPipeline
Render::SetUniform 20
Render::SetTexture 12 | vulkan!vkUpdateDescriptorSets
Render::FindPipeline 14
Render::UploadBones 15 | libc!memcpy
Render::SortDraws 10 | std::sort
Render::Present 10 | vulkan!vkQueueSubmit;vulkan!flush_commands
vulkan!vkCmdDrawIndexed 25 | vulkan!validate_state;vulkan!emit_packet
vulkan!vkUpdateDescriptorSets 22
vulkan!emit_packet 35
vulkan!flush_commands 380
Fx::DrawParticles 190 | Render::BindMaterial
Fx::Emit 30 | libc!malloc
UI::Update 20 | UI::Layout | UI::Paint
UI::Layout 25 | UI::MeasureText | UI::ResolveStyle | UI::Layout
UI::MeasureText 40 | UI::FindFont
UI::ResolveStyle 25
UI::FindFont 8
UI::Paint 110 | Render::BindMaterial
UI::SetText 15 | libc!malloc
Anim::Update 30 | Profile::Scope;Anim::BlendNode | Anim::SolveFootIk | Anim::FireNotifies
Anim::BlendNode 35 | Anim::SampleClip | Anim::ReadParameter | Anim::BlendNode
Anim::SampleClip 120 | Anim::FindBone | Math::Slerp
Anim::ReadParameter 12
Anim::SetParameter 15
Anim::FindBone 14
Anim::SolveFootIk 130 | Anim::FindBone | Physics::Raycast
Anim::FireNotifies 15 | Game::SendEvent | Audio::PlayEvent
Physics::Step 30 | physx!Scene::simulate | physx!Scene::fetchResults;physx!fireCallbacks;Game::OnContact
Physics::Raycast 15 | physx!Scene::raycast;physx!Bvh::traverse
Physics::AddForce 30
physx!Scene::simulate 30 | physx!BroadPhase::update;physx!Sap::sweep | physx!NarrowPhase::run | physx!Solver::solveIsland
physx!NarrowPhase::run 60 | physx!gjkPenetration | physx!contactMesh;physx!Bvh::traverse
physx!Solver::solveIsland 90 | physx!solveContacts | physx!solveJoints | physx!integrate
physx!Sap::sweep 260
physx!gjkPenetration 310
physx!Bvh::traverse 150
physx!solveContacts 480
physx!solveJoints 170
physx!integrate 90
Audio::Mix 25 | fmod!System::update;fmod!Dsp::execute
Audio::PlayEvent 10 | fmod!Event::start
fmod!Dsp::execute 60 | fmod!Reverb::process | fmod!Resampler::read
fmod!Reverb::process 210
fmod!Resampler::read 160
fmod!Event::start 14
Math::MulMatrix 70
Math::Slerp 80
std::sort 260
std::vector::push_back 12
std::priority_queue::pop 45
libc!sinf 170
libc!memcpy 60
libc!malloc 25
