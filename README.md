# Motor current budget scheduler

An HTTP service that queues motor commands for a simulated rig, and plans when each one starts.
